import ../sky/galaxy { Galaxy }
import ../sky/layout { Layout }
import ../sky/samples { far_galaxy, middle, sky_of }

// Draws a picture in text, with a mark for each pixel that's clearly blue.
fn sketch(sky: Sky, lens: Lens) -> List<Text> {
  pixels = Exposure.around(middle, 33.0, 11).develop(sky, lens)
  marks =
    pixels.chunks(4).map(pixel => if pixel[2] > 100 and pixel[0] < pixel[2] { "#" } else { "." })
  marks.chunks(11).map(row => row.join(""))
}

test "a picture has the two images where the rays put them, and one when it's unbent" {
  // Pixels are 3 across. The galaxy is one pixel to the right, and its images are at 11.7 and -6.6.
  sky = sky_of([Galaxy { ..far_galaxy(3.0, 0.0), tint: :blue }])
  empty = List<Text>.filled(5, "...........")
  expect sketch(sky, sky.lens) == empty + ["...#.....#."] + empty
  expect sketch(sky, sky.lens.lightened(0, 1.0)) == empty + ["......#...."] + empty
}

test "without the glare, a patch is just as if its lanterns had never been put there" {
  set_time_limit(120s)
  sky = Layout.of(each(1, 2)).sky
  bare = Sky(sky.lens, sky.galaxies.filter(galaxy => galaxy.lantern_of is none))
  for i, clump in sky.lens.clumps {
    exposure = Exposure.around(clump.center, 4.0 * clump.strength(), 40)
    for lens in [sky.lens, sky.lens.lightened(i, 0.4)] {
      hidden = exposure.develop(sky, lens, :hidden)
      expect hidden == exposure.develop(bare, lens)

      // The first six masses have lanterns, and the rest are dark.
      expect (hidden != exposure.develop(sky, lens)) == (i < 6)
    }
  }
}
