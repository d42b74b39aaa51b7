// What a member may do. Each role includes those above it in the table.
import json { Json }

pub table Role | level: Int {
  writer       | 0  // edits documents, and stages plans
  maintainer   | 1  // accepts plans, and adds and removes writers
  admin        | 2  // removes maintainers
}

pub Role is Json

pub fn Role.at_level(level: Int) -> Role {
  Role.all.first_where(role => role.level == level) else panic("members are only given these roles")
}

pub fn can_maintain(level: Int) -> Bool { level >= Role.maintainer.level }
