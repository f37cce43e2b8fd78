// The smallest machine there is, which shows the rule that all the others follow.
import math { tau }
import ./drawing/plan { Circle, Point }
import ./drawing/shapes { Loop, sprocket_outline }

const radius_per_tooth = 3.4
const pitch = tau * radius_per_tooth

pub view Example() {
  large = Circle { center: Point { x: 90.0, y: 58.0 }, radius: 12.0 * radius_per_tooth }
  small = Circle { center: Point { x: 226.7, y: 58.0 }, radius: 6.0 * radius_per_tooth }
  chain = Loop(large, small)
  (large_angle, small_angle) = chain.mesh_angles()

  <figure>
    <svg viewBox="0 0 300 116" aria-hidden="true" style.--pitch="{pitch}px">
      <Wheel teeth={12} center={large.center} angle={large_angle} class="metal-0"/>
      <Wheel teeth={6} center={small.center} angle={small_angle} class="metal-2"/>
      <g class="links">
        <path class="inner" d={chain.path()}/>
        <path class="outer" d={chain.path()}/>
        <path class="pins" d={chain.path()}/>
      </g>
    </svg>
    <figcaption>"A chain from twelve teeth to six doubles the speed."</figcaption>
  </figure>
}

view Wheel(teeth: Int, center: Point, angle: F64, ...g) {
  <g transform="translate({center.text()})" style.--teeth={teeth} ...>
    <g transform="rotate({angle.to_degrees()})">
      <path class="wheel" d={sprocket_outline(teeth, radius_per_tooth)}/>
    </g>
    <circle r="11.5"/>
    <text y="5">"{teeth}"</text>
  </g>
}
