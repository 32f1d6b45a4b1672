// How fast a try's ticks pass, and the buttons that choose it.
pub table Tempo | label: Str            | rate: F64 {
  full          | "Full speed"          | 1.0
  three_quarter | "Three-quarter speed" | 0.75
  half          | "Half speed"          | 0.5
}

pub var chosen = Tempo.full

pub view TempoButtons() {
  <div class="tempo" role="group" aria-label="Tempo">
    for tempo in Tempo.all {
      // Enter has nothing to do on the one that's chosen, so it's left to the dialog.
      <button
        aria-pressed={tempo == @chosen}
        on.keydown.enter={if tempo != @chosen { event.stop_propagation() }}
        on.click={@chosen = tempo}
      >
        {tempo.label}
      </button>
    }
  </div>
}
