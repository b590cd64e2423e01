// A site that's finished after every change, because each body arrives together with its caps.

import random
import ./cap_search { NoCaps, are_in_stock }
import ./catalogs { Catalog, Shape }
import ./drafts { CapRefusal, Draft, is_valid_draft }
import ./exchanges { can_free_body, with_exchanges }
import ./offers { OfferIndex }
import ./parts { Socket, are_mated }
import ./placements {
  Placement, Sketch, are_all_apart, are_apart, are_caps_from, closes, is_closed_by_one, is_on_one,
  place, rests_on, uses_of,
}
import ./poses { Pose }
import ./shortages { is_hopeless }
import ./sites {
  Site, SiteSocket, has_allowed_caps, has_caps_on_bodies, is_closed, is_closed_but_for,
  is_closed_in, is_joined, refund,
}

pub type Assembly { pub readonly site: Site, offers: OfferIndex, pub readonly max_dead_ends: Size }
  claim is_closed(@site)
  claim has_caps_on_bodies(@site)
  claim has_allowed_caps(@site)

pub fn Assembly.new(take catalog: Catalog, max_dead_ends: Size, edit rng: random.Rng) -> Assembly {
  claim identical(result.site.catalog, old catalog) and result.site.bodies.size == 0
  claim result.site.placed.is_empty()

  Assembly { site: Site(catalog), offers: OfferIndex(edit rng), max_dead_ends }
}

// Finishes a site by capping the `bared` sockets.
pub fn closing(
  take site: Site,
  take bared: List<Socket>,
  edit rng: random.Rng,
  max_dead_ends: Size,
) -> Assembly fails NoCaps {
  proved require is_closed_but_for(site, bared)
  proved require has_caps_on_bodies(site) and has_allowed_caps(site)

  claim if succeeds {
    result.site.bodies == old site.bodies and identical(result.site.catalog, old site.catalog)
  }

  var offers = OfferIndex(edit rng)
  settle(edit site, edit offers, Draft { bared }, edit rng, max_dead_ends)
  Assembly { site, offers, max_dead_ends }
}

pub spec fn Assembly.has_body_socket(self, id: SiteSocket) -> Bool {
  @site.placed.get(id.owner) is some(body) and not body.is_cap and id.socket < body.sockets.size
}

// Finds a socket of the body that's at this position among the bodies.
pub fn Assembly.find_socket(self, position: Int, socket: Size) -> SiteSocket? {
  claim if result is some(id) { @has_body_socket(id) }
  claim if result is some(id) {
    id.socket == socket and @site.placed.get(id.owner) == @site.bodies.get(position)
  }

  id = SiteSocket { owner: try @site.body_ids.get(position), socket }
  if @site.socket(id) is none { none } else { id }
}

// Returns a body's socket, unless another body is already joined to it.
pub fn Assembly.open_socket(self, id: SiteSocket) -> Socket? {
  proved require @has_body_socket(id)

  claim if result is some(socket) {
    is_on_one(socket, @site.bodies) and @site.socket(id) == socket
  }

  claim (result is none)
    == (@site.socket(id) is some(socket) and is_closed_by_one(socket, @site.bodies))

  socket = @site.placed[id.owner].sockets[id.socket]
  mates = @site.mates_of(socket)
  is_taken = mates.any(mate => not @site.placed[mate.owner].is_cap)
  prove every owner, other in @site.placed {
    every at, mate in other.sockets {
      if not other.is_cap and are_mated(socket, mate) {
        mates.has(SiteSocket { owner, socket: at }) and is_taken
      }
    }
  }

  if is_taken { none } else { socket }
}

// Returns the id of the cap that's joined to a socket.
pub fn Assembly.cap_on(self, socket: Socket) -> Int? {
  claim if result is some(id) {
    @site.placed.get(id) is some(cap) and cap.is_cap and closes(cap, socket)
  } else {
    every _, one in @site.placed { not (one.is_cap and closes(one, socket)) }
  }

  mates = @site.mates_of(socket)
  prove every owner, other in @site.placed {
    every at, mate in other.sockets {
      if are_mated(socket, mate) { mates.has(SiteSocket { owner, socket: at }) }
    }
  }

  mates.first_where(mate => @site.placed[mate.owner].is_cap)?.owner
}

// Bodies of one shape that are in stock have the same poses, and can be capped in the same ones.
pub fn Assembly.shape_of(self, part: Size) -> Shape { @site.catalog.shape_of(part) }

// Says that a part's quota is spent, and that lifting a cap couldn't bring one back.
pub fn Assembly.is_used_up(self, part: Size) -> Bool {
  @site.stock[part] == 0 and not @site.catalog.parts[part].role.is_cap
}

// Says whether one exchange would bring the draft's own part back, whatever becomes of its
// openings.
pub fn Assembly.can_free_body(edit self, draft: Draft) -> Bool {
  claim identical(@site, old @site)

  can_free_body(@site, draft, edit @offers)
}

// Adds the first body, unturned and at the origin, with its caps. Returns the body's id.
pub fn Assembly.start(edit self, part: Size, edit rng: random.Rng) -> Int fails NoCaps {
  proved require @site.placed.is_empty()

  claim if succeeds {
    @site.placed.get(result) is some(body)
      and body.is_body_in(@site.catalog, part, Pose {})
      and @site.bodies == old @site.bodies + [body]
  }

  claim identical(@site.catalog, old @site.catalog)

  sketch = Sketch(@site.catalog, part, Pose {})
  if is_hopeless(@site, sketch, [], edit @offers) { fail :impossible }
  draft = Draft { body: place(@site.catalog, part, Pose {}) }
  settle(edit @site, edit @offers, draft, edit rng, @max_dead_ends)
  @site.body_ids[@site.body_ids.size - 1]
}

// Why a body can't be added in one pose.
pub type Refusal =
  | blocked
  | used_up              // Its quota is spent on bodies.
  | out_of_stock(Draft)  // Its part may be in use as caps, but no exchanges let this draft have it.
  | uncappable
  | gave_up

// Adds a body, caps whatever that leaves open, and returns the body's id.
pub fn Assembly.add(edit self, part: Size, pose: Pose, edit rng: random.Rng) -> Int fails Refusal {
  claim if succeeds {
    @site.placed.get(result) is some(body)
      and body.is_body_in(@site.catalog, part, pose)
      and @site.bodies == old @site.bodies + [body]
  } else {
    identical(@site, old @site)
  }

  claim every id, kept in old @site.placed { kept.is_cap or @site.placed.get(id) == kept }
  claim identical(@site.catalog, old @site.catalog)
  claim if (fails :used_up) or (fails :out_of_stock(_)) { @site.stock.get(part) == 0 }

  // Most of a plate's poses are refused here, before its sockets are placed.
  sketch = Sketch(@site.catalog, part, pose)
  lifted = @site.displaced_by(sketch) else fail :blocked
  if @is_used_up(part) { fail :used_up }
  is_in_stock = @site.stock_after(lifted, part)[part] >= 0
  if is_in_stock and is_hopeless(@site, sketch, lifted, edit @offers) { fail :uncappable }
  draft = Draft { body: place(@site.catalog, part, pose), lifted }
  settle(edit @site, edit @offers, draft, edit rng, @max_dead_ends) catch reason {
    match reason {
      :gave_up => fail :gave_up
      :impossible if is_in_stock => fail :uncappable
      :impossible => fail :out_of_stock(draft)
    }
  }

  @site.body_ids[@site.body_ids.size - 1]
}

// Puts one of these caps in the place of the one with this id, and changes nothing else.
pub fn Assembly.replace_cap(edit self, id: Int, caps: [Placement], edit rng: random.Rng)
    fails CapRefusal {
  proved require @site.placed.get(id) is some(former) and former.is_cap
  proved require are_caps_from(@site.catalog, caps)
    and every one in caps { rests_on(one, @site.bodies) }

  claim if succeeds {
    any one in caps {
      replaces(old @site.placed.values(), @site.placed.values(), old @site.placed[id], one)
    }
  } else {
    identical(@site, old @site)
  }

  claim @site.bodies == old @site.bodies and identical(@site.catalog, old @site.catalog)
  claim every other, kept in old @site.placed { other == id or @site.placed.get(other) == kept }

  draft = Draft { lifted: [id] }
  cap = draft.draw_sole_cap(@site, caps, edit rng)
  spec drawn = cap
  @offers.lift(draft.lifted)
  build(edit @site, draft, [cap])
  proof replaces_just_that(old @site, @site, id, drawn)
}

// Says that `former` has gone and `new` has come, and that nothing else has.
pub spec fn replaces(
  before: [Placement],
  after: [Placement],
  former: Placement,
  new: Placement,
) -> Bool {
  every one: Placement {
    after.has(one) == (one == new or (one != former and before.has(one)))
  }
}

proof fn replaces_just_that(before: Site, after: Site, id: Int, new: Placement) {
  require before.placed.get(id) is some(cap) and cap.sockets.size > 0
  require any _, one in after.placed { one == new }
  require every other, kept in before.placed { other == id or after.placed.get(other) == kept }
  require every other, one in after.placed {
    one == new or (other != id and before.placed.get(other) == one)
  }

  claim replaces(before.placed.values(), after.placed.values(), before.placed[id], new)

  // No other placement is the same as the old one, since it would clash with it.
  former = before.placed[id]
  prove not are_apart(former, former)
  prove every one: Placement {
    before.placed.values().has(one) == any _, own in before.placed { own == one }
  }

  prove every one: Placement {
    after.placed.values().has(one) == any _, own in after.placed { own == one }
  }
}

// Carries out a draft with the caps that it needs, exchanging others if it must.
fn settle(
  edit site: Site,
  edit offers: OfferIndex,
  draft: Draft,
  edit rng: random.Rng,
  max_dead_ends: Size,
) fails NoCaps {
  proved require is_valid_draft(site, draft)
  proved require if draft.body is some(body) { not body.is_cap }

  claim if succeeds { is_built(old site, site, draft) } else { identical(site, old site) }

  carry_out(edit site, edit offers, draft, edit rng, max_dead_ends) catch first {
    {
      wider = with_exchanges(site, draft, edit offers, max_dead_ends)
      carry_out(edit site, edit offers, wider, edit rng, max_dead_ends)
    } catch second {
      // If either search gave up, there may have been a way.
      fail if first == :gave_up { first } else { second }
    }
  }
}

// The same, but it only lifts the caps that the draft does.
fn carry_out(
  edit site: Site,
  edit offers: OfferIndex,
  draft: Draft,
  edit rng: random.Rng,
  max_dead_ends: Size,
) fails NoCaps {
  proved require is_valid_draft(site, draft)
  proved require if draft.body is some(body) { not body.is_cap }

  claim if succeeds { is_built(old site, site, draft) } else { identical(site, old site) }

  caps = draft.find_caps(site, edit rng, max_dead_ends)
  offers.lift(draft.lifted)
  build(edit site, draft, caps)
}

// Says that a site is finished, with its old bodies and the draft's.
spec fn is_built(before: Site, after: Site, draft: Draft) -> Bool {
  is_closed(after)
    and has_caps_on_bodies(after)
    and (not has_allowed_caps(before) or has_allowed_caps(after))
    and after.bodies == draft.bodies(before)
    and (every id, kept in before.placed { kept.is_cap or after.placed.get(id) == kept })
    and identical(after.catalog, before.catalog)
}

fn build(edit site: Site, draft: Draft, caps: [Placement]) {
  proved require are_caps_from(site.catalog, caps)
  proved require if draft.body is some(body) { body.is_from(site.catalog) and not body.is_cap }
  proved require has_caps_on_bodies(site)
    and every cap in caps { rests_on(cap, draft.bodies(site)) }
  proved require draft.fits(site) and draft.is_closed_by(site, caps)
  proved require draft.has_room_for(site, caps) and draft.has_stock_for(site, caps)

  claim is_closed(site)
  claim has_caps_on_bodies(site)
  claim if has_allowed_caps(old site) { has_allowed_caps(site) }
  claim site.bodies == draft.bodies(old site)
  claim every id, kept in old site.placed { draft.lifted.has(id) or site.placed.get(id) == kept }
  claim every cap in caps {
    any _, one in site.placed { one == cap }
  }

  claim every id, one in site.placed {
    draft.body == one
      or caps.has(one)
      or (not draft.lifted.has(id) and (old site).placed.get(id) == one)
  }

  claim identical(site.catalog, old site.catalog)

  remove_all(edit site, draft.lifted)
  if draft.body is some(body) { _ = site.add(body) }
  spec uncapped = site
  prove every cap: Placement {
    if rests_on(cap, old site.bodies) { rests_on(cap, site.bodies) }
  }

  prove has_caps_on_bodies(uncapped)
  prove every socket: Socket {
    if draft.meets(old site, socket) { is_joined(uncapped, socket) }
  }

  prove every _, one in uncapped.placed {
    every socket in one.sockets { draft.keeps(old site, socket) }
  }

  add_all(edit site, caps)
  prove every socket: Socket {
    if is_joined(uncapped, socket) { is_joined(site, socket) }
  }

  prove every cap in caps {
    every socket: Socket {
      if closes(cap, socket) { is_joined(site, socket) }
    }
  }

  prove every cap in caps { is_closed_in(site, cap) }
  prove every _, one in uncapped.placed { is_closed_in(site, one) }
}

fn remove_all(edit site: Site, ids: [Int]) {
  proved require every id in ids { site.placed.get(id) is some(cap) and cap.is_cap }

  claim site.bodies == old site.bodies
  claim every id: Int {
    site.placed.get(id) == if ids.has(id) { none } else { (old site).placed.get(id) }
  }

  claim identical(site.catalog, old site.catalog)
  claim every part in 0..site.stock.size {
    site.stock[part] == (old site).stock[part] + refund(old site, ids, part)
  }

  for at, id in ids {
    invariant every other: Int {
      site.placed.get(other)
        == if ids[..at].has(other) { none } else { (old site).placed.get(other) }
    }

    site.remove(id)
  }
}

fn add_all(edit site: Site, caps: [Placement]) {
  proved require are_caps_from(site.catalog, caps)
  proved require are_all_apart(caps) and are_in_stock(caps, site.stock)
  proved require every cap in caps {
    every _, other in site.placed { are_apart(cap, other) }
  }

  claim has_gained(old site, site, caps)

  for at, cap in caps {
    invariant has_gained(old site, site, caps[..at])
    invariant every part in 0..site.stock.size {
      site.stock[part] == (old site).stock[part] - uses_of(part, caps[..at])
    }

    _ = site.add(cap)
  }
}

spec fn has_gained(before: Site, after: Site, caps: [Placement]) -> Bool {
  identical(after.catalog, before.catalog)
    and after.bodies == before.bodies
    and (every id, kept in before.placed { after.placed.get(id) == kept })
    and (every id, placement in after.placed { before.placed.has(id) or caps.has(placement) })
    and every cap in caps {
      any _, placement in after.placed { placement == cap }
    }
}
