const across = Scale { most: 4.0, start: 10.0, end: 50.0 }
const up = Scale { most: 10.0, start: 100.0, end: 0.0 }

expect line_through([0, 10, 4], across, up) == "M10.0 100.0L20.0 0.0L30.0 60.0"
expect area_under([5], across, up) == "M10.0 50.0V100H10Z"
expect ticks(0.0) == [0, 1]
expect ticks(30.0) == [0, 5, 10, 15, 20, 25, 30]
expect ticks(30.1) == [0, 10, 20, 30, 40]
expect ticks(480.0) == [0, 120, 240, 360, 480]
