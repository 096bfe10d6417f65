// The links that the stargazer has made, and what they've solved.
import ../images/image { Image, ImageId }
import ../images/picking { image_along, images_of }
import ../images/views { Views }
import ../sky/galaxy { Glare }
import ../sky/geometry { Point }
import ../sky/lens { Unbent }
import ../sky/sky { GalaxyId, Sky }
import ./chain { are_joined }
import ./challenge { Challenge, Family }

pub data Link { first: Image, second: Image }

pub type Verdict = twins | different_galaxies | same_image

pub fn Link.verdict(self) -> Verdict {
  if @first.id.galaxy != @second.id.galaxy { return :different_galaxies }
  if @first.id.which == @second.id.which { :same_image } else { :twins }
}

pub type Logbook {
  pub readonly links: List<Link>,
  // Images that are joined make a group, which one of them leads. This has each other one's leader.
  leaders: Map<ImageId, ImageId> = Map(),
}
  // Whatever the page does, the book never holds a false link.
  claim every link in @links {
    link.first.id.galaxy == link.second.id.galaxy and link.first.id != link.second.id
  }
  claim every id, leader in @leaders { leader.galaxy == id.galaxy and not @leaders.has(leader) }
  claim every one: ImageId, other: ImageId {
    (leader_in(@leaders, one) == leader_in(@leaders, other)) == are_joined(@links, one, other)
  }

pub fn Logbook.new() -> Logbook { Logbook { links: [] } }

fn leader_in(leaders: Map<ImageId, ImageId>, id: ImageId) -> ImageId { leaders.get(id) else id }

pub fn Logbook.joins(self, one: ImageId, other: ImageId) -> Bool {
  claim result == are_joined(@links, one, other)
  claim if result { one.galaxy == other.galaxy }

  leader_in(@leaders, one) == leader_in(@leaders, other)
}

pub fn Logbook.is_linked(self, id: ImageId) -> Bool {
  @links.any(link => link.first.id == id or link.second.id == id)
}

// Each linked image once, in the order that they were found.
pub fn Logbook.images(self) -> List<Image> {
  claim every image in result { @has_end(image) }
  claim every link in @links {
    lists(result, link.first.id) and lists(result, link.second.id)
  }

  var images = List<Image>()
  for link in @links {
    add_if_new(edit images, link.first)
    add_if_new(edit images, link.second)
  }

  images
}

fn add_if_new(edit images: List<Image>, image: Image) {
  if not images.any(known => known.id == image.id) { images.push(image) }
}

pub spec fn Logbook.has_end(self, image: Image) -> Bool {
  any link in @links {
    identical(link.first, image) or identical(link.second, image)
  }
}

pub spec fn lists(images: [Image], id: ImageId) -> Bool {
  any image in images { image.id == id }
}

// Enters a link if it's true, unless its images are joined already.
pub fn Logbook.enter(edit self, link: Link) -> ignorable Verdict {
  spec first = link.first.id
  spec second = link.second.id
  claim (result == :twins) == (first.galaxy == second.galaxy and first != second)
  claim if result != :twins { identical(self, old self) }

  // Two images are joined once their link is accepted, and whatever was joined stays so.
  claim if result == :twins { are_joined(@links, first, second) }
  claim every one: ImageId, other: ImageId {
    if are_joined(old @links, one, other) { are_joined(@links, one, other) }
  }

  // No earlier link is lost, changed or moved, and nothing but this one is added.
  claim identical(@links, after_offer(old @links, link))

  // Just those two images become linked.
  claim every id: ImageId {
    @is_linked(id) == (old @is_linked(id) or (result == :twins and (id == first or id == second)))
  }

  verdict = link.verdict()
  if verdict == :twins and not @joins(link.first.id, link.second.id) {
    (kept, merged) = (leader_in(@leaders, link.first.id), leader_in(@leaders, link.second.id))
    for _, edit leader in @leaders {
      if leader == merged { leader = kept }
    }

    @leaders[merged] = kept
    @links.push(link)
  }

  verdict
}

pub spec fn after_offer(links: [Link], link: Link) -> [Link] {
  (first, second) = (link.first.id, link.second.id)
  is_true = first.galaxy == second.galaxy and first != second
  if is_true and not are_joined(links, first, second) { links + [link] } else { links }
}

pub fn Logbook.has_solved(self, challenge: Challenge) -> Bool {
  claim result == every family in challenge.families {
    every one in family.images {
      every other in family.images { are_joined(@links, one.id, other.id) }
    }
  }

  claim if result { not @links.is_empty() }

  challenge.families.all(family => @has_joined(family))
}

pub fn Logbook.has_joined(self, family: Family) -> Bool {
  family.images.all(image => @joins(family.images[0].id, image.id))
}

// The fewest links that would solve a patch. Each can make one group out of two.
pub fn Logbook.links_to_go(self, challenge: Challenge) -> Int {
  challenge.families.sum(
    family => Set.of(family.images.map(image => leader_in(@leaders, image.id))).size - 1
  )
}

// The images of this one's galaxy that a patch asks for, and that aren't joined to it.
pub fn Logbook.apart_from(self, image: Image, challenge: Challenge) -> List<Image> {
  claim every twin in result {
    challenge.has(twin) and twin.id.galaxy == image.id.galaxy and not @joins(image.id, twin.id)
  }

  claim result.is_empty() == every family in challenge.families {
    family.galaxy != image.id.galaxy or every twin in family.images { @joins(image.id, twin.id) }
  }

  challenge.images().filter(it => it.id.galaxy == image.id.galaxy and not @joins(image.id, it.id))
}

pub fn Logbook.has_found(self, challenge: Challenge) -> Bool {
  challenge.images().any(image => @is_linked(image.id))
}

pub fn Logbook.missing(self, challenge: Challenge) -> List<Image> {
  claim every image in result { challenge.has(image) and not @is_linked(image.id) }

  challenge.images().filter(image => not @is_linked(image.id))
}

// Takes a share of a patch's mass away, which is only allowed once it's solved.
pub fn Logbook.unbend(self, challenge: Challenge, share: F64) -> Unbent? {
  claim (result is not none) == @has_solved(challenge)
  claim if result is some(unbent) { unbent.clump == challenge.clump }

  if not @has_solved(challenge) { return none }
  Unbent { clump: challenge.clump, thousandths: (share * 1000.0).round().to_int_clamped(0, 1000) }
}

// Whatever two spots she clicks on, a link is only accepted if both rays, bent by the sky's masses,
// land on one galaxy. And it's only refused as a mismatch if different galaxies are seen there.
// She may switch the glare between the clicks.
pub proof fn judges_by_the_rays(sky: Sky, one: Point, earlier: Glare, other: Point, later: Glare) {
  claim if image_along(sky, one, earlier) is some(first)
      and image_along(sky, other, later) is some(second) {
    verdict = Link { first, second }.verdict()
    (verdict == :different_galaxies)
        == (sky.galaxy_along(one, earlier) != sky.galaxy_along(other, later))
      and if verdict == :twins {
        sky.leads_to(one, first.id.galaxy) and sky.leads_to(other, first.id.galaxy)
      }
  }
}

// Two clicks on different views of one galaxy are always accepted, whatever the glare at each.
pub proof fn accepts_views(sky: Sky, one: Point, earlier: Glare, other: Point, later: Glare) {
  claim if image_along(sky, one, earlier) is some(first)
      and image_along(sky, other, later) is some(second)
      and first.id.galaxy == second.id.galaxy {
    views = Views.of(sky, first.id.galaxy)
    views.at(one) == views.at(other) or Link { first, second }.verdict() == :twins
  }
}

// What's said of a link between two clicks, or none if either is on dark sky.
pub spec fn verdict_on(sky: Sky, one: Point, other: Point) -> Verdict? {
  Link { first: try image_along(sky, one), second: try image_along(sky, other) }.verdict()
}

// Clicks on the hearts of two of a galaxy's clear images are always accepted, however small they
// are, and two clicks on one heart never are.
pub proof fn tells_hearts_apart(sky: Sky, galaxy: GalaxyId) {
  require galaxy < sky.galaxies.size

  spec images = images_of(sky, galaxy)
  claim every i, first in images {
    every j, second in images {
      verdict_on(sky, first.heart, second.heart) == if i == j { Verdict.same_image } else { :twins }
    }
  }
}
