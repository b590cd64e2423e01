// The terms that the claims about a site use. None of this runs.

part of sites

pub spec fn is_joined(site: Site, socket: Socket) -> Bool {
  any _, other in site.placed { closes(other, socket) }
}

pub spec fn is_closed_in(site: Site, placement: Placement) -> Bool {
  every socket in placement.sockets { not socket.is_required or is_joined(site, socket) }
}

// Says that every required socket on the site is joined.
pub spec fn is_closed(site: Site) -> Bool {
  every _, placement in site.placed { is_closed_in(site, placement) }
}

// Says that these sockets are on the site's bodies, and that every other required one is joined.
pub spec fn is_closed_but_for(site: Site, bared: [Socket]) -> Bool {
  (every socket in bared { is_on_one(socket, site.bodies) }) and every _, placement in site.placed {
    every socket in placement.sockets {
      not socket.is_required or is_joined(site, socket) or bared.has(socket)
    }
  }
}

pub spec fn has_caps_on_bodies(site: Site) -> Bool {
  every _, one in site.placed { not one.is_cap or rests_on(one, site.bodies) }
}

pub spec fn has_allowed_caps(site: Site) -> Bool {
  every _, one in site.placed { not one.is_cap or one.is_allowed_by(site.catalog) }
}

pub spec fn are_cap_ids(site: Site, ids: [Int]) -> Bool {
  every id in ids { site.placed.get(id) is some(cap) and cap.is_cap }
}

// How many of a part go back into stock when these placements are lifted.
pub spec fn refund(site: Site, lifted: [Int], part: Int) -> Int {
  lifted.count(id => site.placed.get(id) is some(cap) and cap.part == part)
}
