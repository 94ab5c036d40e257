// Keeps a table's destinations in the order that they were last used.
//
// A destination's id is its position in the table's Map. So ids run from 0 without a gap, and when
// one is removed, the last destination takes it over.

must only panic explicitly

type Link { older: Size, newer: Size }

// A ring of links. Link 0 joins the newest to the oldest, and each id has link id + 1.
pub type Recency { links: List<Link> }
  claim @links.size > 0
  claim every at, link in @links { link.newer < @links.size and @links[link.newer].older == at }
  claim every at, link in @links { link.older < @links.size and @links[link.older].newer == at }

pub fn Recency.new(room: Size) -> Recency {
  var links: List<Link> = [Link { older: 0, newer: 0 }]
  links.reserve(room)
  Recency { links }
}

pub fn Recency.size(self) -> Size { @links.size - 1 }

// Returns the id that was used longest ago.
pub fn Recency.oldest(self) -> Size? { Size.of(@links[0].newer - 1) }

// Adds the next id, as the newest.
pub fn Recency.push(edit self) {
  at = @links.size
  @links.push(Link { older: at, newer: at })
  @link_after(@links[0].older, at)
}

// Makes an id the newest.
pub fn Recency.touch(edit self, id: Size) {
  proved require id < @size()

  @unlink(id + 1)
  @link_after(@links[0].older, id + 1)
}

// Removes a destination, and gives its id to the last.
pub fn Recency.swap_remove(edit self, id: Size) {
  proved require id < @size()

  at = id + 1
  last = @links.size - 1
  @unlink(at)
  if at != last {
    @link_after(last, at)
    @unlink(last)
  }

  @links.pop()
}

// Takes a link out of the ring, and leaves it joined to itself.
fn Recency.unlink(edit self, at: Size) {
  proved require at < @links.size

  Link { older, newer } = @links[at]
  @links[older].newer = newer
  @links[newer].older = older
  @links[at] = Link { older: at, newer: at }
}

fn Recency.link_after(edit self, older: Size, at: Size) {
  proved require older < @links.size and at < @links.size and @links[at].newer == at

  newer = @links[older].newer
  @links[at] = Link { older, newer }
  @links[older].newer = at
  @links[newer].older = at
}
