import ../sky/layout { Layout }

test "in whole fields, an image has the area that a finer sweep finds for it" {
  set_time_limit(120s)
  Layout { sky, sources } = take Layout.of(each(1, 13))
  for id in sources.flat_map(behind => behind) {
    (galaxy, survey) = (sky.galaxies[id], Survey.of(sky, id))
    var areas = Map.of(survey.footprints, it => (it.which, 0.0))
    for row in -300..300 {
      for column in -300..300 {
        ray = galaxy.center + Point { x: F64(column), y: F64(row) } * 0.11
        out = galaxy.on_face(sky.landing(ray, galaxy.depth)).length()
        if out >= 0.8 or sky.galaxy_along(ray) != id { continue }

        // The bright part fades out between 0.6 and 0.8 of the radius.
        areas.get_or_insert(survey.footprint_at(ray).which, 0.0) += 0.11 * 0.11
          * min((0.8 - out) / 0.2, 1.0)
      }
    }

    // A glimpse isn't measured, since next to none of it shows.
    for which, swept in areas {
      measured = survey.images.first_where(image => image.id.which == which)?.area else 0.0
      expect swept.is_near(measured, 0.3 + swept * 0.02)
    }
  }
}

// The rays between those of the grid are the ones that can slip past a galaxy in front.
test "in whole fields, other galaxies don't change which image a ray belongs to" {
  set_time_limit(120s)
  Layout { sky, sources } = take Layout.of(each(1, 8, 41, 53))
  var compared = 0
  for id in sources.flat_map(behind => behind) {
    galaxy = sky.galaxies[id]
    (survey, alone) = (Survey.of(sky, id), Survey.of(Sky(sky.lens, [galaxy]), 0))

    // A knot that's hidden altogether no longer divides its arc.
    if survey.footprints.size != alone.footprints.size { continue }

    for hit in rays.hits_on(sky, id).filter(it => sky.galaxy_along(it.ray) != id) {
      for step in 0..9 {
        offset = Point { x: F64(step % 3 - 1), y: F64(step / 3 - 1) } * (rays.spacing(galaxy) / 3.0)
        ray = hit.ray + offset
        if sky.galaxy_along(ray) != id { continue }

        :clear(number) = survey.footprint_at(ray).which else continue
        expect alone.footprint_at(ray).which
          == alone.footprint_at(survey.images[number].heart).which
        compared += 1
      }
    }
  }

  expect compared > 1000
}
