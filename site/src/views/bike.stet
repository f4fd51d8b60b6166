import ../product { Model, Part, parts_per_bike }

// A bike from the side, with the parts that it has been given so far. It stands on the origin.
pub view Bike(model: Model, stations_passed: Int, x: F64, y: F64) {
  live fitted =
    Part.all.filter(part => Int(part) < stations_passed and parts_per_bike(part, model) > 0)
  live front = if model == :cargo { 36 } else { 22 }

  <g class="bike model-{model.name}" transform="translate({x.to_fixed(1)} {y})">
    if @fitted.has(:wheels) {
      <circle class="wheel part-wheels" cx="-22" cy="-14" r="13"/>
      <circle class="wheel part-wheels" cx={@front} cy="-14" r="13"/>
    } else {
      <path class="stand" d="M-14 0L-4 -14L6 0"/>
    }
    match model {
      :city => <path
        class="frame"
        d="M-22 -14L-11 -34L-4 -14ZM-4 -14Q6 -16 14 -36M22 -14L13 -44H6M-11 -34L-13 -41M-18 -41H-8"
      />
      :electric => <path
        class="frame"
        d="M-22 -14L-11 -34L-4 -14ZM-4 -14L15 -35H-11M22 -14L14 -42H21M-11 -34L-13 -41M-18 -41H-8"
      />
      :cargo => <path
        class="frame"
        d="M-22 -14L-13 -34L-6 -14ZM-6 -14H36M7 -14L4 -45H-2M-13 -34L5 -32M-13 -34L-15 -41M-20 -41H-10"
      />
    }
    if @fitted.has(:motors) {
      <circle class="fitting part-motors" cx="-22" cy="-14" r="5.5"/>
    }
    if @fitted.has(:batteries) {
      <rect class="fitting part-batteries" x="-8" y="-31" width="13" height="8" rx="2"/>
    }
    if @fitted.has(:panniers) {
      <rect class="fitting part-panniers" x="-32" y="-32" width="16" height="16" rx="3"/>
    }
    if @fitted.has(:crates) {
      <path class="fitting part-crates" d="M10 -38H44L39 -18H11Z"/>
    }
  </g>
}
