// Drafts straight five-pocket jeans, with the front and the back side by side on the bed.
part of sample

const margin = 20

// The measures of one panel, in millimeters. Widths are from the fly, and heights from the waist.
data Block { waist: Int, hip: Int, rise: Int, length: Int }

// Says where a panel's fly or seat seam is, and whether the panel lies right (1) or left (-1) of
// it.
data Side { seam: Int, direction: Int }

fn Side.at(self, out: Int, down: Int) -> Point {
  Point { x: @seam + @direction * out, y: margin + down }
}

fn Side.line(self, points: [(Int, Int)]) -> List<Point> {
  points.map(((out, down)) => @at(out, down))
}

fn block_for(waist_inches: Int) -> Block {
  waist = waist_inches * 254 / 40
  rise = 132 + 4 * waist_inches
  Block { waist, hip: waist + 55, rise, length: rise + 618 + 6 * waist_inches }
}

pub fn sizes() -> List<Garment> { [28, 30, 32, 34, 36].map(inches => jeans(inches)) }

fn jeans(waist_inches: Int) -> Garment {
  block = block_for(waist_inches)
  base = block_for(32)
  front = margin + block.hip + 10
  back = 3 * front
  (front_right, front_left) =
    (Side { seam: front, direction: -1 }, Side { seam: front, direction: 1 })
  (back_left, back_right) = (Side { seam: back, direction: -1 }, Side { seam: back, direction: 1 })

  var trims = [front_right, front_left].flat_map(side => [
    rivet(side.at(block.waist - 95, 48), 6),
    rivet(side.at(block.waist + 20, 112), 6),
  ])
  trims.push(rivet(front_left.at(0, 20), 10))  // This is the button.
  trims.push(:label(Label {
    corner: back_right.at(block.waist - 110, 2),
    opposite: back_right.at(block.waist - 30, 52),
  }))

  Garment {
    name: "W{waist_inches}",
    grade: Grade { across: 100 * block.hip / base.hip, down: 100 * block.length / base.length },
    trims,
    front_right: front_piece(block, front_right),
    front_left: front_piece(block, front_left),
    back_left: back_piece(block, back_left),
    back_right: back_piece(block, back_right),
  }
}

fn rivet(center: Point, radius: Mm) -> Trim { :rivet(Rivet { center, radius }) }

fn front_piece(block: Block, side: Side) -> Piece {
  Block { waist, rise, .. } = block
  pocket_mouth = [(waist - 95, 40), (waist - 85, 80), (waist - 45, 105), (waist + 28, 112)]
  fly = [(38, 40), (38, rise - 100), (25, rise - 72), (0, rise - 60)]
  var stitching: List<List<Point>> = [waistband(block, side), side.line(pocket_mouth)]
  if side.direction == 1 { stitching.push(side.line(fly)) }
  leg(block, side, side.at(waist - 45, 110), stitching)
}

fn back_piece(block: Block, side: Side) -> Piece {
  middle = block.hip / 2
  yoke = [(0, 100), (block.waist + 14, 66)]
  pocket = [(-70, 125), (70, 110), (66, 240), (4, 275), (-60, 252), (-70, 125)].map(
    ((out, down)) => (middle + out, down)
  )
  leg(block, side, side.at(middle, 185), [
    waistband(block, side),
    side.line(yoke),
    side.line(pocket),
  ])
}

fn waistband(block: Block, side: Side) -> List<Point> {
  side.line([(0, 40), (block.waist + 8, 40)])
}

fn leg(block: Block, side: Side, pocket: Point, take stitching: List<List<Point>>) -> Piece {
  Block { waist, hip, rise, length } = block
  knee = rise + (length - rise) * 43 / 100
  thigh = (rise + knee) / 2
  outline = side.line([
    (0, 0),
    (waist, 0),
    (hip - 22, 110),
    (hip - 4, rise - 40),
    (hip + 2, rise + 60),
    (hip, knee),
    (hip + 6, length),
    (hip * 30 / 100, length),
    (hip * 21 / 100, knee),
    (14, rise + 50),
    (0, rise),
  ])

  landmarks = Landmarks {
    waist: side.at(waist / 2, 20),
    pocket,
    crotch: side.at(12, rise - 8),
    thigh: side.at(hip * 56 / 100, thigh),
    knee: side.at(hip * 60 / 100, knee),
    hem: side.at(hip * 66 / 100, length - 15),
  }

  Piece { outline, landmarks, stitching }
}
