// The ice under the herd, and the rocks round it.
import random

import ./hex { Cell }
import ./plane { Point, middle_of, outline, polar }

const tile = outline([30.0, 90.0, 150.0, 210.0, 270.0, 330.0].map(angle => polar(angle, 55.5)))

pub view Grid(radius: Int) {
  <g class="grid">
    for cell in hex.cells_within(radius) key (cell.q, cell.r) {
      <path
        class="tile tone-{tone_of(cell)}"
        d={tile}
        transform="translate({middle_of(cell).text()})"
      />
    }
  </g>
}

// A mottling with no pattern that could be taken for a clue.
fn tone_of(cell: Cell) -> Int {
  (cell.q * cell.q * 3 + cell.r * 5 + cell.q * cell.r).floor_mod(3)
}

data Rock { at: Point, body: Text, top: Text }

const rocks = moraines()

// Rocks are heaped along the two banks of a picture that's 1200 by 800.
fn moraines() -> List<Rock> {
  var rng = random.new(1950), heap = List<Rock>()
  for index in 0..110 {
    y = F64(index) * 7.6 - 20.0
    size = 7.0 + 24.0 * rng.float() * rng.float()

    // The banks draw back halfway down, where the grid is widest.
    reach = 30.0 + (y - 400.0).abs() * 0.42
    inward = reach * rng.float() * rng.float()
    x = if index % 2 == 0 { 110.0 + inward } else { 1090.0 - inward }
    var corners = List<Point>()
    for corner in 0..6 {
      corners.push(polar(F64(corner) * 60.0 + rng.float() * 35.0, size * (0.8 + rng.float() * 0.4)))
    }

    top = outline(corners[2..] + [Point { x: size * 0.2, y: size * 0.15 }])
    heap.push(Rock { at: Point { x, y }, body: outline(corners), top })
  }

  heap
}

pub view Scenery() {
  <svg
    class="scenery"
    viewBox="100 0 1000 800"
    preserveAspectRatio="xMidYMid slice"
    aria-hidden="true"
  >
    for band in 0..9 {
      <path class="ogive" d="M60 {band * 110 - 130}Q600 {band * 110 + 90} 1140 {band * 110 - 130}"/>
    }
    <path class="crevasse" d="M215 120l50 14l38 -3l52 20l-54 -10l-38 2zM200 158l44 13l50 4l-51 4z"/>
    <path
      class="crevasse"
      d="M985 668l-52 16l-36 0l-56 22l58 -12l38 -1zM975 712l-40 13l-44 5l45 3z"
    />
    for i, rock in rocks key i {
      <g class="rock" transform="translate({rock.at.text()})">
        <path d={rock.body}/>
        <path class="top" d={rock.top}/>
      </g>
    }
  </svg>
}
