// The valves, laid out as they're seen from above with the cam cover off.
import ./head { Cylinder, Side }
import ./state
import ./valve_tile { ValveTile }
import ./words { say }

pub view HeadGrid() {
  live layout = state.sheet.layout

  for bank, cylinders in @layout.banks() key bank {
    <div class="head" style.--across={max(@layout.intakes, @layout.exhausts)}>
      <span class="front" aria-hidden="true">{say(:front)}</span>
      <div class="cylinders">
        for cylinder in cylinders {
          (upper, lower) = head.sides_of_bank(bank)
          <div class="cylinder" role="group" aria-label={say(:cylinder(cylinder))}>
            <Valves cylinder={cylinder} side={upper}/>
            <h3 class="plug"><span>{cylinder}</span></h3>
            <Valves cylinder={cylinder} side={lower}/>
          </div>
        }
      </div>
    </div>
  }
}

view Valves(cylinder: Cylinder, side: Side) {
  live places =
    state.sheet.layout.places().filter(it => it.cylinder == cylinder and it.side == side)

  <div class="camshaft">
    for place in @places key place.number { <ValveTile place={place}/> }
  </div>
}
