// The tags that an edit lists. A laptop that starts afresh and catches up has to list every
// session, as the one before it did. So a listing can be built on an earlier edit's, which it
// carries whole, since that edit may never arrive. Listings share that part in memory, and a disk
// reads it once.
import ./change { Change, Tag }

pub data Listing {
  owner: Tag,         // The edit that it was drawn up for.
  breadth: Size = 0,  // How many tags that edit had to list.
  // A plain list, since every edit carries one and nothing looks a session up in it.
  tags: List<Tag> = [],
  base: Frozen<Listing>? = none,
}

// The bases that a disk has read, by their owners.
pub type Bases = Map<Tag, Frozen<Listing>>

pub spec fn Listing.has(self, tag: Tag) -> Bool {
  @tags.has(tag) or @base is some(base) and base.has(tag)
}

pub spec fn Listing.stands_for(self, tag: Tag) -> Bool {
  opaque
  any last: Tag { @has(last) and last.stands_for(tag) }
}

// Builds on the earlier listing if all that it lists is held, and if that's worth it. It has to
// save over half the tags, or chains of bases would grow long for little gain. The whole can have
// at most twice the tags that are needed, or outdated ones would pile up.
pub fn Listing.new(
  owner: Tag,
  lasts: [Tag],
  earlier: Frozen<Listing>?,
  held: Map<Tag, Change>,
) -> Listing {
  claim every tag in lasts { result.has(tag) }
  claim every tag: Tag {
    if result.has(tag) { lasts.has(tag) or held.has(tag) }
  }

  breadth = lasts.size
  most_tags = 2 * breadth

  // A base has at least as many tags as its breadth, so one that's too broad needn't be read.
  if earlier is some(base) and base.breadth <= most_tags {
    inherited = base.all_tags()
    known = Set.of(inherited)
    tags = lasts.filter(tag => not known.has(tag))
    saves_half = 2 * tags.size < breadth
    stays_small = tags.size + inherited.size <= most_tags
    if saves_half and stays_small and inherited.all(tag => held.has(tag)) {
      return Listing { owner, breadth, tags, base }
    }
  }

  Listing { owner, breadth, tags: lasts }
}

fn Listing.all_tags(self) -> List<Tag> {
  claim every tag: Tag { result.has(tag) == @has(tag) }

  var tags = copy @tags, next = copy @base
  while next is some(base) {
    invariant every tag: Tag {
      @has(tag) == (tags.has(tag) or next is some(rest) and rest.has(tag))
    }

    tags.extend(base.tags)
    next = base.base
  }

  tags
}

// Its tags, apart from those in bases that have been read before.
pub fn Listing.unread_tags(self, bases: Bases) -> List<Tag> {
  claim every tag in result { @has(tag) }
  claim every tag: Tag {
    if @has(tag) { result.has(tag) or was_read(bases, tag) }
  }

  var tags = copy @tags, next = copy @base
  while next is some(base) and bases.get(base.owner) != base {
    invariant every tag: Tag {
      @has(tag) == (tags.has(tag) or next is some(rest) and rest.has(tag))
    }

    tags.extend(base.tags)
    next = base.base
  }

  tags
}

pub fn Listing.mark_read(self, edit bases: Bases) {
  claim every tag: Tag {
    if was_read(bases, tag) { @has(tag) or was_read(old bases, tag) }
  }

  var next = copy @base
  while next is some(base) and bases.get(base.owner) != base {
    invariant every tag: Tag {
      if next is some(rest) and rest.has(tag) { @has(tag) }
    }

    bases[base.owner] = base
    next = base.base
  }
}

pub spec fn was_read(bases: Bases, tag: Tag) -> Bool {
  any _, base in bases { base.has(tag) }
}
