// Grows branching models from a catalog of solid parts that snap together at typed sockets.

pub module

import ./src/catalogs
import ./src/grid
import ./src/parts
import ./src/poses

pub type Cell = grid.Cell
pub type Cuboid = grid.Cuboid
pub type Direction = grid.Direction
pub type Turn = poses.Turn
pub type Pose = poses.Pose

pub type Part = parts.Part
pub type Socket = parts.Socket
pub type Role = parts.Role
pub type Flaw = parts.Flaw
pub type Catalog = catalogs.Catalog
pub type InvalidPart = catalogs.InvalidPart
