// Arrows that show what a grip is doing to the skin, and a ring for how far a smaller one reaches.
import shading { Vec2, mix }
import ./grip { Grip }

fn degrees_of(way: Vec2) -> F32 { way.y.atan2(way.x).to_degrees() }

pub view GripMark(grip: Grip) {
  <g class="mark" transform="translate({grip.center.x} {grip.center.y})">
    if grip.size != :big { <circle class="ring" r={F64(grip.size.reach)}/> }
    if grip.hold is :held(_) { <Arrows grip={grip}/> }
  </g>
}

view Arrows(grip: Grip) {
  match grip.tool {
    :push => <circle cx={F64(grip.pull.x)} cy={F64(grip.pull.y)} r="7"/>
    :pinch => {
      for side in [0, 180] {
        <InwardArrow
          degrees={degrees_of(grip.axis()) + F32(side)}
          distance={mix(68, 50, grip.tightness()) / grip.size.reduction}
        />
      }
    }
    :twist => {
      <g transform="scale({if grip.turn < 0.0 { -1 } else { 1 }} 1) rotate({50.0 * grip.tightness()})">
        for side in [0, 180] {
          <path
            transform="rotate({side})"
            d="M -8 -8 A 11.3 11.3 0 0 1 9 -7 m -5 -0.5 l 5 0.5 l -0.5 -5"
          />
        }
      </g>
    }
    :squeeze => {
      for side in 0..8 {
        <InwardArrow
          degrees={F32(side) * 45.0}
          distance={mix(78, 62, grip.tightness()) / grip.size.reduction}
        />
      }
    }
  }
}

view InwardArrow(degrees: F32, distance: F32) {
  <path
    transform="rotate({degrees}) translate({distance} 0)"
    d="M 11 0 H 0 m 4.5 -4.5 L 0 0 l 4.5 4.5"
  />
}
