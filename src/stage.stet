// Draws the machine as it is at one moment, in characters.
import ./flight { Point }
import ./pattern { Cup }
import ./show { Show }
import ./units { Microns }

// A picture is never smaller than this, so that it has room for the cups and a ball.
pub const min_columns = 20
pub const min_rows = 6

// The cups, the rails and the floor each take a row below the sky.
const rows_below_sky = 3

// How many earlier positions of a ball are drawn, and how far apart in time.
const trail_length = 3
const trail_step = 25_000

// The two directions have their own scales, so that any pattern fills the picture.
type Canvas { cells: List<List<Char>>, half_width: Microns, sky_height: Microns }

pub fn draw(show: Show, columns: Size, rows: Size) -> List<Text> {
  require columns >= min_columns, rows >= min_rows

  peak = show.plan.steps.map(step => step.flight.peak()).max() else panic("a pattern has a throw")
  var canvas = Canvas {
    cells: List.filled(rows, List.filled(columns, ' ')),
    half_width: show.plan.machine.post(),
    sky_height: peak + peak / 8 + show.plan.machine.ball * units.millimeter,
  }

  canvas.draw_beams(show)
  for cup in Cup.all { canvas.draw_cup(show, cup) }
  canvas.draw_balls(show)
  canvas.cells.map(row => Text(row.map(char => "{char}").join("").trim_end()))
}

fn Canvas.draw_beams(edit self, show: Show) {
  last = @cells[0].size - 1
  for beam in show.world.beams {
    // Solid lines would hide the balls.
    for column in 1..last by 4 {
      x = (2 * column - last) * @half_width / last
      @plot(Point { x, y: beam.height_at(x) }, '·')
    }
  }

  for edit row in @cells[..@cup_row() + 2] { (row[0], row[last]) = ('│', '│') }
}

fn Canvas.draw_cup(edit self, show: Show, cup: Cup) {
  (row, rail) = (@cup_row(), show.plan.machine.rail(cup))
  for column in @column_of(rail.low)..=@column_of(rail.high) { @put(row + 1, column, '═') }

  // This is where the controller expects the cup's next ball.
  if show.controller.track_due(show.controller.next_beat(cup)) is some(track) {
    @put(row + 1, @column_of(track.estimate.flight.landing_point()), '^')
  }

  middle = @column_of(show.world.encoders(show.now).of(cup).position)
  half = max(@column_of(show.plan.machine.cup * units.millimeter / 2) - @column_of(0), 1)
  for column in middle - half..=middle + half { @put(row, column, '_') }
  @put(row, middle - half, '\\')
  @put(row, middle + half, '/')
  if show.world.balls.in_cup(cup) is some(ball) { @put(row, middle, symbol(ball)) }
}

fn Canvas.draw_balls(edit self, show: Show) {
  for airborne in show.world.balls.flying {
    for back in 1..=trail_length {
      time = show.now - back * trail_step
      if time > airborne.flight.start { @plot(airborne.flight.position_at(time), '°') }
    }
  }

  for airborne in show.world.balls.flying {
    @plot(airborne.flight.position_at(show.now), symbol(airborne.ball))
  }

  for drop in show.tray.still_down(show.now) {
    wanted = @column_of(drop.airborne.flight.position_at(drop.time).x)
    edit floor = @cells[@cells.size - 1]

    // It rolls to the nearest free spot that's in view.
    spots = List.filled_by(floor.size, column => column).filter(column => floor[column] == ' ')
    if spots.min_by(column => (column - wanted).abs()) is some(spot) {
      floor[spot] = symbol(drop.airborne.ball)
    }
  }
}

// Balls are numbered from 1, and go on from 9 with letters.
fn symbol(ball: Size) -> Char { Char((ball + 1).base36_digit()) }

fn Canvas.cup_row(self) -> Int { @cells.size - rows_below_sky }

fn Canvas.column_of(self, x: Microns) -> Int {
  ((x + @half_width) * (@cells[0].size - 1) + @half_width).floor_div(2 * @half_width)
}

fn Canvas.plot(edit self, point: Point, char: Char) {
  @put(@cup_row() - 1 - point.y * @cup_row() / @sky_height, @column_of(point.x), char)
}

// What falls outside the picture isn't drawn.
fn Canvas.put(edit self, row: Int, column: Int, char: Char) {
  if 0 <= row < @cells.size and 0 <= column < @cells[row].size { @cells[row][column] = char }
}
