// Grows branching models from a catalog of solid parts that snap together at typed sockets.
//
//     catalog = Catalog([hub, corridor, hatch])
//     var rng = random.new(seed)
//     model = grow(catalog, "hub", 40, edit rng)
//
// To look at the model or edit it between steps, or to stop on a condition of your own, use a
// Growth.

pub module

import random
import ./src/assemblies { Assembly, Refusal, closing, replaces }
import ./src/catalogs { Shape }
import ./src/frontiers { Frontier }
import ./src/grid
import ./src/models { are_allowed, model_of }
import ./src/parts { are_mated }
import ./src/placements {
  are_all_apart, are_linked, attaches_in, caps_at, closes, is_attached, is_closed_by_one, is_on_one,
  joins_by_that_socket,
}
import ./src/poses
import ./src/remains { Remains, is_removal, remains_of }
import ./src/sites { SiteSocket }

pub type Cell = grid.Cell
pub type Cuboid = grid.Cuboid
pub type Direction = grid.Direction
pub type Turn = poses.Turn
pub type Pose = poses.Pose

pub type Part = parts.Part
pub type Socket = parts.Socket
pub type Role = parts.Role
pub type Flaw = parts.Flaw
pub type Catalog = catalogs.Catalog
pub type InvalidPart = catalogs.InvalidPart

pub type Model = models.Model
pub type Placement = placements.Placement
pub type Connection = models.Connection
pub type SocketId = models.SocketId
pub type PartCount = models.PartCount

pub type Order = frontiers.Order

pub data Options {
  order: Order = :at_random,
  max_dead_ends: Size = 1000,  // How often each search for caps or exchanges may backtrack.
}

// Why a model can't begin with the part that was asked for.
pub type StartError = unknown_part | over_quota | uncappable | gave_up

StartError is Shown {
  fn text(self) -> Text {
    match self {
      :unknown_part => "the first part isn't in the catalog"
      :over_quota => "the first part has a limit of 0"
      :uncappable => "the first part's required sockets can't all be capped"
      :gave_up => "the search for the first part's caps reached max_dead_ends"
    }
  }
}

// Why a part can't be attached. If several of these apply, the first is given.
pub type AttachError =
  | no_such_socket
  | already_joined
  | unknown_part
  | only_a_cap
  | no_pose
  | blocked
  | over_quota
  | gave_up
  | uncappable

AttachError is Shown {
  fn text(self) -> Text {
    match self {
      :no_such_socket => "no body has that socket"
      :already_joined => "the socket is already joined to a body"
      :unknown_part => "the part isn't in the catalog"
      :only_a_cap => "the part can only be a cap"
      :no_pose => "no pose joins the part to the socket as asked"
      :blocked => "the part would clash with a body"
      :over_quota => "the part would be over its limit"
      :gave_up => "the search for caps reached max_dead_ends"
      :uncappable => "the openings can't all be capped"
    }
  }
}

// Why a body can't be removed.
pub type RemoveError = no_such_body | first_part | uncappable | gave_up

RemoveError is Shown {
  fn text(self) -> Text {
    match self {
      :no_such_body => "there's no body at that position"
      :first_part => "the first part can't be removed"
      :uncappable => "the openings can't all be capped"
      :gave_up => "the search for caps reached max_dead_ends"
    }
  }
}

// Why a cap can't be changed. If several of these apply, the first is given.
pub type ChangeCapError =
  | no_such_socket
  | no_cap
  | unknown_part
  | not_a_cap
  | no_pose
  | blocked
  | over_quota
  | leaves_opening

ChangeCapError is Shown {
  fn text(self) -> Text {
    match self {
      :no_such_socket => "no body has that socket"
      :no_cap => "no cap is joined to the socket"
      :unknown_part => "the part isn't in the catalog"
      :not_a_cap => "the part can only be a body, or has a weight of 0"
      :no_pose => "no pose joins the part to the socket as a cap"
      :blocked => "the part would clash with a body or another cap"
      :over_quota => "the part would be over its limit"
      :leaves_opening => "the old cap closes another opening, which the part would leave open"
    }
  }
}

// A model that can still be extended. It's finished after every step and every edit.
pub type Growth { assembly: Assembly, frontier: Frontier }
  claim are_linked(@assembly.site.bodies)
  claim are_allowed(@assembly.site.bodies, @assembly.site.catalog)
  claim every id: SiteSocket {
    if @frontier.has(id) { @assembly.has_body_socket(id) }
  }

// Starts a model with the part named `first`, unturned and at the origin.
pub fn Growth.new(
  take catalog: Catalog,
  first: Str,
  edit rng: random.Rng,
  options: Options = Options {},
) -> Growth fails StartError uses nothing {
  claim if succeeds { identical(result.catalog(), old catalog) }
  claim if succeeds {
    result.bodies().size == 1 and is_start(result.bodies()[0], first)
  }

  spec named = (old catalog).parts.first_where(one => one.name == first)
  claim (fails :unknown_part) == (named is none)
  claim (fails :over_quota) == (named is some(one) and one.limit == 0)
  claim terminates

  part = catalog.find(first) else fail :unknown_part
  socket_count = catalog.parts[part].sockets.size
  var assembly = Assembly(catalog, options.max_dead_ends, edit rng)
  if assembly.site.stock[part] == 0 { fail :over_quota }
  id = assembly.start(part, edit rng) catch reason {
    match reason {
      :impossible => fail :uncappable
      :gave_up => fail :gave_up
    }
  }

  var frontier = Frontier(options.order)
  frontier.add(id, socket_count)
  Growth { assembly, frontier }
}

pub fn Growth.catalog(self) -> read Catalog { @assembly.site.catalog }

// The bodies so far. Every model begins with these.
pub spec fn Growth.bodies(self) -> [Placement] { @assembly.site.bodies }

// The bodies and the caps, in no particular order.
pub spec fn Growth.placements(self) -> [Placement] { @assembly.site.placed.values() }

// Says that two growths have the same parts in place, and the same sockets waiting.
spec fn Growth.is_as(self, other: Growth) -> Bool {
  identical(@assembly.site, other.assembly.site) and identical(@frontier, other.frontier)
}

// Adds one body at an open socket. Returns false if there's no socket that can take one.
pub fn Growth.step(edit self, edit rng: random.Rng) -> Bool uses nothing {
  claim if result { has_one_more(@bodies(), (old self).bodies()) }
  claim if result {
    @bodies().last() is some(body) and body.has_weight(@catalog())
  }

  claim if not result {
    @bodies() == (old self).bodies() and @model() == (old self).model()
  }

  claim identical(@catalog(), (old self).catalog())
  claim terminates

  var uncappable = Set<(Shape, Pose)>()
  while @frontier.next(edit rng) is some(id) {
    decreases @frontier.turns_left()
    invariant identical(@assembly.site, old @assembly.site)

    socket = @assembly.open_socket(id) else continue
    if @extend(socket, edit uncappable, edit rng) { return true }
    @frontier.try_later(id)
  }

  false
}

// Tries every body in every pose that joins this socket, and keeps the first that's accepted. A
// plate can reach one pose from hundreds of sockets, and in many colors, so a step remembers each
// shape's poses that are `uncappable`.
fn Growth.extend(
  edit self,
  socket: Socket,
  edit uncappable: Set<(Shape, Pose)>,
  edit rng: random.Rng,
) -> Bool {
  proved require is_on_one(socket, @bodies())

  claim if result { has_one_more(@bodies(), (old self).bodies()) } else { @is_as(old self) }
  claim if result {
    @bodies().last() is some(body) and body.has_weight(@catalog())
  }

  claim identical(@catalog(), (old self).catalog())

  var misfits = Set<Shape>()  // The shapes that fit this socket in no color.
  for part in @catalog().draw(edit rng, part => part.role.is_body) {
    // A part that's refused changes nothing.
    invariant @is_as(old self)

    shape = @assembly.shape_of(part)
    if @assembly.is_used_up(part) or misfits.has(shape) { continue }
    match @try_part(part, socket, edit uncappable, edit rng) {
      :added => return true
      :shape_refused => misfits.add(shape)
      :color_refused => {}
    }
  }

  false
}

type Attempt = added | shape_refused | color_refused

// Tries one part's poses at a socket in a random order, until one is accepted.
fn Growth.try_part(
  edit self,
  part: Size,
  socket: Socket,
  edit uncappable: Set<(Shape, Pose)>,
  edit rng: random.Rng,
) -> Attempt {
  proved require is_on_one(socket, @bodies())
  proved require @catalog().parts.get(part) is some(design) and design.role.is_body

  claim if result == :added {
    has_one_more(@bodies(), (old self).bodies())
      and @bodies().last() is some(body)
      and body.part == part
  } else {
    @is_as(old self)
  }

  claim identical(@catalog(), (old self).catalog())

  shape = @assembly.shape_of(part)
  var candidates = @catalog().poses_at(part, socket), attempt = Attempt.shape_refused
  rng.shuffle(edit candidates)
  for pose in candidates {
    // A pose that's refused changes nothing.
    invariant @is_as(old self) and attempt != :added

    if uncappable.has((shape, pose)) { continue }
    proof attaches_in(@catalog(), part, pose, socket, @bodies())
    @add(part, pose, edit rng) catch refusal {
      match refusal {
        :blocked => {}
        :uncappable => uncappable.add((shape, pose))

        // Another color has its own stock, and a search that gave up may succeed another time.
        :used_up | :out_of_stock(_) | :gave_up => attempt = :color_refused
      }

      continue
    }

    return :added
  }

  attempt
}

// Adds the part with this name as the last body, at a body's socket, and returns its position.
// `own_socket` is which of the part's sockets joins that one.
pub fn Growth.attach(
  edit self,
  at: SocketId,
  name: Str,
  edit rng: random.Rng,
  own_socket: Int? = none,
  turn: Turn? = none,
) -> ignorable Int fails AttachError uses nothing {
  spec target = socket_among((old self).bodies(), at)
  spec is_open = target is some(one) and not is_closed_by_one(one, (old self).bodies())
  spec named = (old self).catalog().parts.first_where(one => one.name == name)

  claim if succeeds {
    has_one_more(@bodies(), (old self).bodies()) and result == (old self).bodies().size
  }

  claim if succeeds {
    @bodies().last() is some(body)
      and target is some(one)
      and body.name == name
      and is_as_asked(body, one, own_socket, turn)
  }

  claim if fails {
    @bodies() == (old self).bodies() and @model() == (old self).model()
  }

  claim (fails :no_such_socket) == (target is none)
  claim (fails :already_joined) == (target is not none and not is_open)
  claim (fails :unknown_part) == (is_open and named is none)
  claim (fails :only_a_cap) == (is_open and named is some(one) and one.role == :cap)
  claim identical(@catalog(), (old self).catalog())
  claim terminates

  id = @assembly.find_socket(at.placement, at.socket) else fail :no_such_socket
  socket = @assembly.open_socket(id) else fail :already_joined
  part = @catalog().find(name) else fail :unknown_part
  if not @catalog().parts[part].role.is_body { fail :only_a_cap }
  var candidates = @catalog().poses_as_asked(part, socket, own_socket, turn)
  rng.shuffle(edit candidates)
  var reasons = List<AttachError>()
  for pose in candidates {
    invariant @is_as(old self)

    proof attaches_in(@catalog(), part, pose, socket, @bodies())
    @add(part, pose, edit rng) catch refusal {
      reasons.push(pose_error(refusal, edit @assembly))
      continue
    }

    spec body = @bodies()[@bodies().size - 1]
    proof joins_by_that_socket(@catalog(), body, socket)
    prove is_as_asked(body, socket, own_socket, turn)
    return @assembly.site.body_ids.size - 1
  }

  fail reason_for(reasons)
}

// Returns the reason that an attach would give if it had only this pose to try.
fn pose_error(refusal: Refusal, edit assembly: Assembly) -> AttachError {
  claim identical(assembly.site, old assembly.site)

  match refusal {
    :blocked => :blocked
    :used_up => :over_quota

    // If the part could be had by an exchange, then it's the openings that are at fault.
    :out_of_stock(draft) => if assembly.can_free_body(draft) { :uncappable } else { :over_quota }
    :uncappable => :uncappable
    :gave_up => :gave_up
  }
}

// Takes each pose's reason, and goes by the pose that came closest.
fn reason_for(reasons: [AttachError]) -> AttachError {
  if reasons.has(:gave_up) { return :gave_up }
  if reasons.has(:uncappable) { return :uncappable }
  if reasons.has(:over_quota) { return :over_quota }
  if reasons.has(:blocked) { :blocked } else { :no_pose }
}

fn Growth.add(edit self, part: Size, pose: Pose, edit rng: random.Rng) {
  proved require every body: Placement {
    if body.is_body_in(@catalog(), part, pose) {
      body.is_allowed_by(@catalog()) and is_attached(body, @bodies())
    }
  }

  claim if succeeds {
    has_one_more(@bodies(), (old self).bodies())
      and @bodies().last() is some(body)
      and body.is_body_in(@catalog(), part, pose)
  } else {
    @is_as(old self)
  }

  claim identical(@catalog(), (old self).catalog())

  id = @assembly.add(part, pose, edit rng)
  @frontier.add(id, @catalog().parts[part].sockets.size)
}

// Removes the body at this position, and each body that's then no longer linked to the first.
// Returns their former positions, in rising order. The bodies that stay may be listed in a new
// order.
pub fn Growth.remove(edit self, position: Int, edit rng: random.Rng) -> ignorable List<Int>
    fails RemoveError uses nothing {
  claim if succeeds { is_removal((old self).bodies(), position, result, @bodies()) }
  claim if fails { identical(self, old self) }
  claim (fails :no_such_body) == ((old self).bodies().get(position) is none)
  claim (fails :first_part) == (position == 0)
  claim identical(@catalog(), (old self).catalog())
  claim terminates

  if not (0 <= position < @assembly.site.body_ids.size) { fail :no_such_body }
  if position == 0 { fail :first_part }
  Remains { site, bared, gone } = remains_of(@assembly.site, position)
  @assembly = closing(site, bared, edit rng, @assembly.max_dead_ends) catch reason {
    match reason {
      :impossible => fail :uncappable
      :gave_up => fail :gave_up
    }
  }

  @frontier = frontier_of(@assembly, @frontier.order)
  gone
}

// Gives every socket a turn, since there may now be space or stock for any of them.
fn frontier_of(assembly: Assembly, order: Order) -> Frontier {
  claim every id: SiteSocket {
    if result.has(id) { assembly.has_body_socket(id) }
  }

  var frontier = Frontier(order)
  for id in assembly.site.body_ids { frontier.add(id, assembly.site.placed[id].sockets.size) }
  frontier
}

// Takes off the cap that's joined to a body's socket, and puts the part with this name there as a
// cap. If the old cap closes other openings too, then so must the new one.
pub fn Growth.change_cap(edit self, at: SocketId, name: Str, edit rng: random.Rng)
    fails ChangeCapError uses nothing {
  spec before = (old self).placements()
  spec target = socket_among((old self).bodies(), at)
  spec is_capped = any one in before { is_cap_on(one, target) }
  spec named = (old self).catalog().parts.first_where(one => one.name == name)

  claim if succeeds {
    any gone in before {
      any new in @placements() {
        is_cap_on(gone, target)
          and is_cap_on(new, target)
          and new.name == name
          and replaces(before, @placements(), gone, new)
      }
    }
  }

  claim @bodies() == (old self).bodies()
  claim if fails { @model() == (old self).model() }
  claim (fails :no_such_socket) == (target is none)
  claim (fails :no_cap) == (target is not none and not is_capped)
  claim (fails :unknown_part) == (is_capped and named is none)
  claim (fails :not_a_cap)
    == (is_capped and named is some(one) and (one.role == :body or one.weight == 0))
  claim identical(@catalog(), (old self).catalog())
  claim terminates

  id = @assembly.find_socket(at.placement, at.socket) else fail :no_such_socket
  socket = @assembly.site.placed[id.owner].sockets[id.socket]
  former = @assembly.cap_on(socket) else fail :no_cap
  part = @catalog().find(name) else fail :unknown_part
  if not @catalog().caps().has(part) { fail :not_a_cap }
  candidates = caps_at(@catalog(), part, socket)
  if candidates.is_empty() { fail :no_pose }
  @assembly.replace_cap(former, candidates, edit rng) catch refusal {
    match refusal {
      :blocked => fail :blocked
      :over_quota => fail :over_quota
      :leaves_opening => fail :leaves_opening
    }
  }

  spec lifted = (old self).assembly.site.placed[former]
  prove before.has(lifted) and is_cap_on(lifted, target)
  prove every one in candidates { is_cap_on(one, target) and one.name == name }
  prove any new in candidates {
    @placements().has(new) and replaces(before, @placements(), lifted, new)
  }

  @frontier.note_change()
}

// Returns the model as it stands, with its caps on. This copies it, and growth can go on afterward.
pub fn Growth.model(self) -> Model uses nothing {
  claim is_finished(result, @catalog()) and result.has_bodies(@bodies())
  claim is_permutation(result.placements, @placements())
  claim terminates

  model_of(@assembly.site)
}

// Starts with the part named `first`, and adds `steps` more bodies, or fewer if no more fit.
pub fn grow(
  catalog: Catalog,
  first: Str,
  steps: Size,
  edit rng: random.Rng,
  options: Options = Options {},
) -> Model fails StartError uses nothing {
  claim terminates
  claim if succeeds { is_finished(result, catalog) }
  claim if succeeds {
    result.placements.first() is some(body) and is_start(body, first)
  }

  claim if succeeds {
    every at, placement in result.placements { at <= steps or placement.is_cap }
  }

  claim if succeeds {
    every at, placement in result.placements { at == 0 or placement.has_weight(catalog) }
  }

  var growth = Growth(catalog, first, edit rng, options)
  for taken in 0..steps {
    invariant growth.bodies().size == taken + 1 and is_start(growth.bodies()[0], first)
    invariant every at, body in growth.bodies() { at == 0 or body.has_weight(catalog) }

    if not growth.step(edit rng) { break }
  }

  growth.model()
}

pub spec fn is_start(placement: Placement, name: Str) -> Bool {
  placement.name == name and placement.pose == Pose {} and not placement.is_cap
}

pub spec fn has_one_more(bodies: [Placement], earlier: [Placement]) -> Bool {
  bodies.size == earlier.size + 1 and bodies[..earlier.size] == earlier
}

pub spec fn socket_among(bodies: [Placement], id: SocketId) -> Socket? {
  (try bodies.get(id.placement)).sockets.get(id.socket)
}

pub spec fn is_cap_on(placement: Placement, target: Socket?) -> Bool {
  placement.is_cap and target is some(socket) and closes(placement, socket)
}

pub spec fn is_as_asked(body: Placement, target: Socket, own_socket: Int?, turn: Turn?) -> Bool {
  (turn is none or turn == body.pose.turn) and any at, socket in body.sockets {
    (own_socket is none or own_socket == at) and are_mated(socket, target)
  }
}

// What's true of every model, after any steps and edits.
pub spec fn is_finished(model: Model, catalog: Catalog) -> Bool {
  model.is_made_from(catalog)
    and are_allowed(model.placements, catalog)
    and are_all_apart(model.placements)
    and model.joins_just_what_meets()
    and model.lists_each_joint_once()
    and model.is_closed()
    and model.is_in_one_piece()
    and model.is_within_limits(catalog)
    and model.lists_its_parts(catalog)
}
