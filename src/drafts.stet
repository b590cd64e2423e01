// A change to a site that's being considered, and the caps that would finish it. Nothing here
// changes the site.

part draft_terms

import random
import ./cap_search { NoCaps, draw_caps }
import ./catalogs { Catalog }
import ./parts { Socket, are_mated }
import ./placements {
  Placement, are_all_apart, are_apart, are_caps_from, closes, is_closed_by_one, is_on_one, place,
  rests_on, seals, uses_of,
}
import ./pooled_stocks { PooledStock }
import ./sites { Site, SiteSocket, are_cap_ids, has_caps_on_bodies, is_closed_but_for, refund }

pub data Draft {
  body: Placement? = none,   // The body to add.
  bared: List<Socket> = [],  // The required sockets that a removal has left open.
  lifted: List<Int> = [],    // The ids of the caps that would be lifted.
}

// Returns the same draft with these caps lifted too.
pub fn Draft.lifting(take self, ids: [Int]) -> Draft {
  @lifted.extend(ids)
  self
}

pub fn Draft.body_sockets(self) -> [Socket] {
  if @body is some(body) { body.sockets } else { [] }
}

pub fn Draft.body_clashes_with(self, cap: Placement) -> Bool {
  claim result == not @is_off_body(cap)

  @body is some(body) and cap.clashes_with(body)
}

// Returns how many of each part would be left for new caps. The body's own may be at -1.
fn Draft.stock(self, site: Site) -> List<Int> {
  claim result.size == site.stock.size
  claim every part in 0..result.size { result[part] == @stock_of(site, part) }

  site.stock_after(@lifted, @body?.part)
}

pub fn Draft.pooled_stock(self, site: Site) -> PooledStock {
  PooledStock(site.catalog, @stock(site))
}

// Returns a cap for each opening that the draft leaves. That's impossible if the body is over its
// quota.
pub fn Draft.find_caps(
  self,
  site: Site,
  edit rng: random.Rng,
  max_dead_ends: Size,
) -> List<Placement> fails NoCaps {
  proved require is_valid_draft(site, self)

  claim if succeeds { @fits(site) }
  claim if succeeds {
    every cap in result { rests_on(cap, @bodies(site)) }
  }

  claim if succeeds { are_caps_from(site.catalog, result) }
  claim if succeeds { @has_room_for(site, result) }
  claim if succeeds { @has_stock_for(site, result) }
  claim if succeeds { @is_closed_by(site, result) }

  stock = @stock(site)
  if @body is some(body) and stock[body.part] < 0 { fail :impossible }
  openings = @openings(site)

  // No cap need be tried if the body covers an opening, as it often does a neighbor's.
  if @body is some(body) and openings.any(opening => body.takes_up(opening.cell_ahead())) {
    fail :impossible
  }

  var options = List<List<Placement>>()
  for at, opening in openings {
    invariant options.size == at
    invariant every done in 0..at {
      every cap in options[done] { @can_cap(site, openings[done], cap) }
    }

    caps = @caps_for(site, opening, stock, openings.size, edit rng)
    if caps.is_empty() { fail :impossible }
    options.push(caps)
  }

  draw_caps(options, stock, max_dead_ends, edit rng)
}

// Why none of some caps will do by itself.
pub type CapRefusal = blocked | over_quota | leaves_opening

// Draws one of these caps, from those that would close all of the draft's openings by themselves.
pub fn Draft.draw_sole_cap(self, site: Site, caps: [Placement], edit rng: random.Rng) -> Placement
    fails CapRefusal {
  proved require is_valid_draft(site, self) and every cap in caps { rests_on(cap, site.bodies) }

  claim if succeeds {
    caps.has(result) and @has_room_for(site, [result]) and @has_stock_for(site, [result])
  }

  claim if succeeds { @is_closed_by(site, [result]) }

  proof bodies_stay_joined(self, site)
  roomy = caps.filter(cap => @has_room(site, cap))
  if roomy.is_empty() { fail :blocked }
  stock = @stock(site)
  stocked = roomy.filter(cap => stock[cap.part] > 0)
  if stocked.is_empty() { fail :over_quota }
  openings = @openings(site)
  fitting = stocked.filter(cap => closes_all(cap, openings))
  rng.choice(fitting) else fail :leaves_opening
}

proof fn bodies_stay_joined(draft: Draft, site: Site) {
  require draft.has_space(site)
  claim every socket: Socket {
    if is_closed_by_one(socket, site.bodies) { draft.meets(site, socket) }
  }
}

fn closes_all(cap: Placement, openings: [Socket]) -> Bool {
  claim result == every opening in openings { closes(cap, opening) }

  openings.all(opening => cap.sockets.any(own => opening.mates(own)))
}

// Returns the required sockets that would be open: the body's own, and those that lost their mates.
pub fn Draft.openings(self, site: Site) -> List<Socket> {
  proved require is_valid_draft(site, self)

  claim every socket in result { @keeps(site, socket) and is_on_one(socket, @bodies(site)) }
  claim every socket: Socket {
    if @is_opening(site, socket) { result.has(socket) }
  }

  exposed = @body_sockets() + @bared + @lifted.flat_map(id => @under(site, site.placed[id]))
  prove every socket: Socket {
    if @is_opening(site, socket) { exposed.has(socket) }
  } by {
    // Any older socket that's open now was either bared, or joined to a lifted cap.
    prove @body_sockets().has(socket)
      or @bared.has(socket)
      or any id in @lifted { site.placed.get(id) is some(cap) and closes(cap, socket) }
    prove @body_sockets().has(socket)
      or @bared.has(socket)
      or any id in @lifted { @under(site, site.placed[id]).has(socket) }
  }

  prove every socket in exposed {
    if @is_opening(site, socket) { is_on_one(socket, @bodies(site)) }
  } by {
    openings_are_on_bodies(self, site, socket)
  }

  exposed.filter(socket => socket.is_required and not @is_met(site, socket))
}

// A cap's required socket is joined to a body, and no body is lifted.
proof fn openings_are_on_bodies(draft: Draft, site: Site, socket: Socket) {
  require has_caps_on_bodies(site), draft.has_space(site), draft.is_opening(site, socket)
  claim is_on_one(socket, draft.bodies(site))

  prove every body in site.bodies { not closes(body, socket) }
}

// Returns the sockets that a cap is joined to, on placements that stay.
fn Draft.under(self, site: Site, cap: Placement) -> List<Socket> {
  claim every socket in result { @keeps(site, socket) }
  claim every id, other in site.placed {
    every socket in other.sockets {
      if not @lifted.has(id) and closes(cap, socket) { result.has(socket) }
    }
  }

  cap.sockets.flat_map(socket => @kept_mates(site, socket))
}

fn Draft.kept_mates(self, site: Site, socket: Socket) -> List<Socket> {
  claim every mate in result { are_mated(socket, mate) and @keeps(site, mate) }
  claim every id, other in site.placed {
    every mate in other.sockets {
      if not @lifted.has(id) and are_mated(socket, mate) { result.has(mate) }
    }
  }

  kept = site.mates_of(socket).filter(id => not @lifted.has(id.owner))
  prove every id, other in site.placed {
    every at, mate in other.sockets {
      if not @lifted.has(id) and are_mated(socket, mate) {
        kept.has(SiteSocket { owner: id, socket: at })
      }
    }
  }

  kept.map(id => site.placed[id.owner].sockets[id.socket])
}

fn Draft.is_met(self, site: Site, socket: Socket) -> Bool {
  proved require @has_body_from(site.catalog)

  claim result == @meets(site, socket)

  (@body is some(body) and not body.mates_of(socket, site.catalog).is_empty())
    or not @kept_mates(site, socket).is_empty()
}

// Returns, in a random order, the caps that would close one opening if it were the only one. Once
// a shape's colors have enough stock for all of the openings, its later ones could never be needed.
fn Draft.caps_for(
  self,
  site: Site,
  opening: Socket,
  stock: [Int],
  opening_count: Size,
  edit rng: random.Rng,
) -> List<Placement> {
  proved require @keeps(site, opening) and is_on_one(opening, @bodies(site))

  claim every cap in result { rests_on(cap, @bodies(site)) }
  claim are_caps_from(site.catalog, result)
  claim every cap in result { @can_cap(site, opening, cap) }

  var caps = List<Placement>(), stock_so_far = List.filled(stock.size, 0)
  for part in site.catalog.draw(edit rng, part => part.role.is_cap) {
    edit of_shape = stock_so_far[site.catalog.shape_of(part).first_part]
    if stock[part] == 0 or of_shape >= opening_count { continue }
    of_shape += stock[part]
    var poses = site.catalog.poses_at(part, opening)
    rng.shuffle(edit poses)
    for pose in poses {
      cap = place(site.catalog, part, pose, is_cap: true)
      if seals(cap, opening) and @has_room(site, cap) { caps.push(cap) }
    }
  }

  caps
}

fn Draft.has_room(self, site: Site, cap: Placement) -> Bool {
  claim if result { @is_off_body(cap) and @is_clear(site, cap) }

  not @body_clashes_with(cap) and not site.blocks(cap, id => not @lifted.has(id))
}
