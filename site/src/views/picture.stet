// The picture of the factory floor.
import ../floor { Floor }
import ../plan { beat }
import ../product { Part }
import ../scan { card_name }
import ../tugger { Tugger }
import ./bike { Bike }
import ./layout { Pose, Stride, Token, station_x }

const belt_y = 72.0

pub view Picture(floor: Floor, lag: F64, shows_lost: Bool) {
  live tokens = layout.tokens(floor, lag).filter(token => shows_lost or token.card.place != :lost)

  <svg
    class="picture"
    viewBox="0 0 {layout.width} {layout.height}"
    role="img"
    aria-label="The factory floor"
  >
    <Aisle/>
    <Supermarket/>
    <Conveyor floor={floor} lag={lag}/>
    for part in Part.all {
      <Station part={part} is_starved={floor.line.is_short_of(part)}/>
    }
    <Train tugger={floor.tugger} lag={lag}/>
    <Walker stride={layout.runner_stride(floor, lag)}/>
    for token in @tokens key token.id { <CardToken token={token}/> }
  </svg>
}

view Aisle() {
  for layer in ["edge", "surface", "middle"] {
    <rect
      class="aisle"
      data-layer={layer}
      x={layout.aisle_left - layout.radius}
      y={layout.aisle_top}
      width={layout.straight + 2.0 * layout.radius}
      height={2.0 * layout.radius}
      rx={layout.radius}
    />
  }
}

view Supermarket() {
  <rect class="bay" x="164" y="294" width="152" height="68" rx="6"/>
  <text class="caption" x="240" y="287">"Cards to fill"</text>
  <text class="caption" x="432" y="287">"Supermarket"</text>
  for part in Part.all {
    for shelf in 0..4 {
      <rect
        class="shelf part-{part.name}"
        x={layout.shelf_x(part) - 14.0}
        y={296 + 17 * shelf}
        width="28"
        height="13"
        rx="2"
      />
    }
  }
  <rect class="bay" x="546" y="294" width="292" height="68" rx="6"/>
  <text class="caption" x="692" y="287">"Dock: full bins wait for the train"</text>
  <text class="caption" x={layout.runner_home.x} y="365">"Runner"</text>
  <path class="flow-arrow" d="M326 322l7 6l-7 6M528 322l7 6l-7 6"/>
}

view Conveyor(floor: Floor, lag: F64) {
  line = floor.line
  worked = F64(line.worked) - (if line.is_stopped() { 0.0 } else { lag })
  moved = layout.station_spacing * worked / F64(beat)
  next = floor.plan.mix_at(floor.now).model(line.built + 1)

  <rect
    class="belt"
    class.stopped={line.is_stopped()}
    x="0"
    y={belt_y}
    width={layout.width}
    height="12"
  />
  <path class="rollers" d="M0 {belt_y + 6.0}H{layout.width}" stroke-dashoffset={-moved}/>
  <Bike model={next} stations_passed={0} x={station_x(-1) + moved} y={belt_y}/>
  for station, model in line.bikes key station {
    passed = if line.worked > 0 { station + 1 } else { station }
    <Bike model={model} stations_passed={passed} x={station_x(station) + moved} y={belt_y}/>
  }
}

view Station(part: Part, is_starved: Bool) {
  <g
    class="station part-{part.name}"
    class.starved={is_starved}
    transform="translate({station_x(Int(part))} 0)"
  >
    <rect class="cell" x="-87" y="98" width="176" height="110" rx="8"/>
    <circle class="lamp" cx="-73" cy="116" r="5"/>
    <text class="name" x="-62" y="121">{part.label}</text>
    if is_starved {
      <text class="alarm" x="-14" y="190">"Starved"</text>
    }
    <path class="rack" d="M-82 167H54M-82 201H54"/>
    <path class="rack" d="M58 138V202H86V138"/>
    <text class="caption" x="72" y="132">"Post"</text>
  </g>
}

fn placed(pose: Pose) -> Text {
  "translate({pose.at.x.to_fixed(1)} {pose.at.y.to_fixed(1)}) rotate({pose.heading.to_fixed(1)})"
}

view Train(tugger: Tugger, lag: F64) {
  for cart in 1..=tugger.carts_hitched {
    <g class="cart" transform={placed(layout.vehicle_pose(tugger, cart, lag))}>
      <path d="M29 0H36"/>
      <rect x="-29" y="-16" width="58" height="32" rx="4"/>
    </g>
  }
  <g class="tractor" transform={placed(layout.vehicle_pose(tugger, 0, lag))}>
    <path class="beam" d="M26 -9L70 -19V19L26 9Z"/>
    <path class="tire" d="M-20 -16h13M-20 16h13M8 -14h10M8 14h10"/>
    <path class="body" d="M-24 -15H12Q27 -14 27 0Q27 14 12 15H-24Z"/>
    <rect class="seat" x="-19" y="-10" width="20" height="20" rx="4"/>
    <path class="tire" d="M10 -8Q15 0 10 8"/>
    if tugger.is_held { <path class="barrier" d="M40 -20V20"/> }
  </g>
}

// The runner, who's drawn facing left and is turned round to come back.
view Walker(stride: Stride) {
  swing = 5.0 * (stride.walked / 7.0).sin()
  facing = if stride.is_returning { -1 } else { 1 }

  <g
    class="walker"
    transform="translate({stride.at.x.to_fixed(1)} {stride.at.y.to_fixed(1)}) scale({facing} 1)"
  >
    <circle cy="-13" r="4.5"/>
    <path d="M0 -7V4L{(swing - 3.0).to_fixed(1)} 15M0 4L{(3.0 - swing).to_fixed(1)} 15M0 -5L-8 0"/>
  </g>
}

// A card, and the bin that it's on if it has one.
view CardToken(token: Token) {
  card = token.card
  level = 16.0 * F64(card.units) / F64(card.part.bin_size)
  top = if card.place.has_bin() { -16.0 } else { -6.0 }

  <g
    class="token part-{card.part.name}"
    class.retiring={card.is_retiring}
    data-place={card.place.name}
    transform="translate({token.at.x.to_fixed(1)} {token.at.y.to_fixed(1)})"
  >
    if card.place.has_bin() {
      <rect class="bin" x="-12" y="-6" width="24" height="18" rx="2"/>
      <rect class="level" x="-11" y={11.0 - level} width="22" height={level}/>
    }
    <rect class="ticket" x="-12" y={top} width="24" height="12" rx="2"/>
    <text y={top + 9.3}>{card_name(token.id, card.part)}</text>
  </g>
}
