// What it means for two images to be joined. The claims go by this, and none of it is built.
import ../images/image { ImageId }
import ./logbook { Link }

// Whether links lead from one image to the other. They can be followed either way, and by way of
// any images at all. An image is joined to itself.
pub spec fn are_joined(links: [Link], one: ImageId, other: ImageId) -> Bool {
  claim if result and one != other { has_link(links, one) and has_link(links, other) }

  last = links.last() else return one == other
  (earlier, first, second) = (links[..links.size - 1], last.first.id, last.second.id)
  are_joined(earlier, one, other)
    or (are_joined(earlier, one, first) and are_joined(earlier, second, other))
    or (are_joined(earlier, one, second) and are_joined(earlier, first, other))
}

spec fn has_link(links: [Link], id: ImageId) -> Bool {
  any link in links { link.first.id == id or link.second.id == id }
}

// Two images are joined just when she could walk from one to the other along the threads.
pub proof fn is_joined_by_a_walk(links: [Link], one: ImageId, other: ImageId) {
  claim are_joined(links, one, other) == any walk: Walk { walk.leads(links, one, other) }

  if are_joined(links, one, other) { has_walk(links, one, other) }
  prove every walk: Walk {
    if walk.leads(links, one, other) { are_joined(links, one, other) }
  } by {
    walk_joins(links, walk.stops)
  }
}

spec data Walk { stops: [ImageId] }

spec fn Walk.leads(self, links: [Link], one: ImageId, other: ImageId) -> Bool {
  @stops.first() == one and @stops.last() == other and follows(links, @stops)
}

spec fn follows(links: [Link], stops: [ImageId]) -> Bool {
  every i in 1..stops.size { has_thread(links, stops[i - 1], stops[i]) }
}

spec fn has_thread(links: [Link], one: ImageId, other: ImageId) -> Bool {
  any link in links {
    (link.first.id == one and link.second.id == other)
      or (link.first.id == other and link.second.id == one)
  }
}

// Being joined sorts the images into groups, and a link's ends are in the same one.
pub proof fn is_equivalence(links: [Link]) {
  claim every a: ImageId { are_joined(links, a, a) }
  claim every a: ImageId, b: ImageId { are_joined(links, a, b) == are_joined(links, b, a) }
  claim every a: ImageId, b: ImageId, c: ImageId {
    if are_joined(links, a, b) and are_joined(links, b, c) { are_joined(links, a, c) }
  }

  claim every link in links { are_joined(links, link.first.id, link.second.id) }

  if links.size > 0 { is_equivalence(links[..links.size - 1]) }
}

proof fn walk_joins(links: [Link], stops: [ImageId]) {
  require stops.size > 0 and follows(links, stops)
  claim are_joined(links, stops[0], stops[stops.size - 1])

  is_equivalence(links)
  if stops.size > 1 { walk_joins(links, stops[..stops.size - 1]) }
}

spec fn walk_between(links: [Link], one: ImageId, other: ImageId) -> [ImageId] {
  last = links.last() else return [one]
  (earlier, first, second) = (links[..links.size - 1], last.first.id, last.second.id)
  if are_joined(earlier, one, other) {
    walk_between(earlier, one, other)
  } else if are_joined(earlier, one, first) and are_joined(earlier, second, other) {
    walk_between(earlier, one, first) + walk_between(earlier, second, other)
  } else {
    walk_between(earlier, one, second) + walk_between(earlier, first, other)
  }
}

proof fn has_walk(links: [Link], one: ImageId, other: ImageId) {
  require are_joined(links, one, other)
  claim Walk { stops: walk_between(links, one, other) }.leads(links, one, other)

  last = links.last() else return
  (earlier, first, second) = (links[..links.size - 1], last.first.id, last.second.id)
  if are_joined(earlier, one, other) {
    has_walk(earlier, one, other)
  } else if are_joined(earlier, one, first) and are_joined(earlier, second, other) {
    has_walk(earlier, one, first)
    has_walk(earlier, second, other)
  } else {
    has_walk(earlier, one, second)
    has_walk(earlier, first, other)
  }
}
