// The three gauges that a change is judged by. In each, the fresh horse is fixed in the middle of
// a green zone that shows the limit, and the mount's red mark moves the way that its keys point.
import math { tau }
import ./rules/change { Gap, Measure, stride_lead }
import ./rules/ride { Ride }
import ./words

pub view Gauge(ride: Ride, measure: Measure) {
  limits = ride.limits() else return
  gap = ride.reading()?.gap
  is_met = gap is some(known) and known.meets(limits, measure)

  <div class="gauge {measure.name}" class.met={is_met}>
    <h2>
      {words.measure_name(measure)} if is_met { " ✓" }
    </h2>
    <p class="reading">{gap.map(known => words.amount(known, measure)) else "–"}</p>
    <svg viewBox="-55 -25 110 50" aria-hidden="true">
      match measure {
        :distance => <Radar ride={ride} limits={limits}/>
        :speed => <Needle ride={ride} limits={limits}/>
        :stride => <Waves ride={ride} limits={limits}/>
      }
    </svg>
    <p class="limit">"limit {words.amount(limits, measure)}"</p>
  </div>
}

// A mark goes no further than this from the middle, which keeps all of it in the viewBox.
const mark_reach = 50.0

// The two horses from above, at 8 units to a meter.
view Radar(ride: Ride, limits: Gap) {
  <circle class="zone" r={F64(limits.distance) * 8.0 / 10.0}/>
  if ride.fresh is some(fresh) {
    (mount, other) = (ride.mount, fresh.horse)
    x = (F64(mount.along - other.along) * 0.008).clamp(-mark_reach, mark_reach)
    y = (F64(mount.across - other.across) * 0.008).clamp(-20.0, 20.0)
    <circle class="fresh" r="2"/>
    <circle class="mount" cx={x} cy={y} r="2"/>
  }
}

// The difference in speed, at 5 units to a km/h.
view Needle(ride: Ride, limits: Gap) {
  <rect class="zone" x={F64(limits.speed) / -2.0} y="-20" width={limits.speed} height="40"/>
  if ride.fresh is some(fresh) {
    (mount, other) = (ride.mount, fresh.horse)
    x = (F64(mount.speed - other.speed) * 0.018).clamp(-mark_reach, mark_reach)
    <line class="fresh" y1="-20" y2="20"/>
    <line class="mount" x1={x} x2={x} y1="-12" y2="12"/>
  }
}

// The rise and fall of the two backs, at 100 units to a stride.
view Waves(ride: Ride, limits: Gap) {
  <rect class="zone" x={-limits.stride} y="-20" width={2 * limits.stride} height="40"/>
  if ride.fresh is some(fresh) {
    (mount, other) = (ride.mount, fresh.horse)
    x = F64(stride_lead(mount, other)) / 100.0
    <polyline class="fresh" points={wave}/>
    <polyline class="mount" points={wave} transform="translate({x})"/>
    <circle class="mount" cx={x} cy="-11" r="2"/>
  }
}

// It runs on past the viewBox, to fill a wide gauge.
const wave = List.filled_by(101, step => wave_point(5 * step - 250)).join(" ")

fn wave_point(x: Int) -> Text { "{x},{(-11.0 * (F64(x) / 100.0 * tau).cos()).to_fixed(1)}" }
