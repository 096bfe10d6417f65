import ../hunt/first_field { horseshoe, whirlpool }
import ../sky/layout { Layout }
import ../sky/samples { sky_of }
import ./telescope { Aim }

fn aimed_at(x: F64, y: F64, scale: F64) -> Telescope {
  Telescope { aim: Aim(Point { x, y }, scale), size: Point { x: 400.0, y: 200.0 } }
}

test "the tiles in view come nearest first" {
  // The view runs from 50 to 150 across and from 5 to 55 down, and these tiles are 64 wide.
  tiles = in_view(aimed_at(100.0, 30.0, 4.0), 2)
  expect tiles.map(tile => (tile.column, tile.row)) == [(1, 0), (2, 0), (0, 0)]
  expect tiles[1].exposure().corner == Point { x: 128.0 }
  expect tiles[1].exposure().far_corner() == Point { x: 192.0, y: 64.0 }
}

test "there are no tiles beyond the field" {
  expect in_view(aimed_at(960.0, 640.0, 4.0), 2) == [Tile { level: 2, column: 14, row: 9 }]
}

test "a sharper screen gets finer tiles" {
  expect level_for(aimed_at(0.0, 0.0, 8.0), 1.0) == 3
  expect level_for(aimed_at(0.0, 0.0, 8.0), 2.0) == 4
  expect level_for(aimed_at(0.0, 0.0, 0.5), 1.0) == 1
}

test "a draft covers what's in view of a clump, and so do the tiles that touch it" {
  // This clump reaches from 55 to 145 each way, and the view from 100 to 200 and from 75 to 125.
  clump = sky_of([]).lens.clumps[0]
  telescope = aimed_at(150.0, 100.0, 4.0)
  expect draft_of(clump, telescope)
    == Exposure { corner: Point { x: 100.0, y: 75.0 }, pixel: 0.25, columns: 180, rows: 200 }
  expect in_view(telescope, 2).filter(tile => tile.touches(clump)).map(tile => tile.column).sorted()
    == [1, 2]
  expect draft_of(clump, aimed_at(200.0, 100.0, 4.0)) is none
}

test "coarse tiles are wanted first, then sharp ones, and then the whole field" {
  levels = wanted(aimed_at(100.0, 30.0, 4.0), 2).map(tile => tile.level)
  expect levels == [0, 2, 2, 2] + List.filled(12, 0)
}

test "a tile that no lantern lights is the same with the glare and without" {
  set_time_limit(120s)
  sky = Layout.of(1).sky
  lanterns = sky.galaxies.filter(galaxy => galaxy.lantern_of is not none)
  aim = Aim(sky.lens.clumps[each(horseshoe, whirlpool)].center, 20.0)
  tiles = in_view(Telescope { aim, size: Point { x: 800.0, y: 800.0 } }, 6)
  unlit = tiles.filter(tile => not lanterns.any(galaxy => tile.is_lit_by(galaxy)))
  expect 20 < unlit.size < tiles.size
  for tile in unlit {
    rough = Exposure { ..tile.exposure(), pixel: span(6) / 32.0, columns: 32, rows: 32 }
    expect rough.develop(sky, sky.lens, :hidden) == rough.develop(sky, sky.lens)
  }
}
