// Numbered groups of operations. Many writes may overrule the same ones, and each of them then only
// has to keep the group's number.

import ../checker/history { max_operations }

// Each operation is a group by itself, whose number is its position. Larger groups come after them.
pub type Groups { singles: List<u32>, larger: List<List<u32>> = [] }
  claim every at, single in @singles { single == at }
  claim every members in @larger {
    every member in members { member < @singles.size }
  }
  claim @singles.size + @larger.size <= u32.max_value()

pub fn Groups.new(operation_count: Size) -> Groups {
  proved require operation_count <= max_operations

  claim result.operation_count() == operation_count
  claim never panics

  Groups { singles: List.filled_by(operation_count, position => u32(position)) }
}

pub spec fn Groups.operation_count(self) -> Int { @singles.size }

pub fn Groups.count(self) -> Size { @singles.size + @larger.size }

pub fn Groups.members(self, group: u32) -> [u32] {
  proved require group < @count()

  if group < @singles.size { @singles[group..group + 1] } else { @larger[group - @singles.size] }
}

pub spec fn Groups.has(self, group: u32, member: Int) -> Bool {
  opaque

  claim if group < @operation_count() { result == (member == group) }

  group < @count() and any each in @members(group) { each == member }
}

// It has all the groups that it had before.
pub spec fn Groups.extends(self, before: Groups) -> Bool {
  @operation_count() == before.operation_count()
    and @count() >= before.count()
    and every group: u32 {
      every member in 0..@operation_count() {
        if group < before.count() { @has(group, member) == before.has(group, member) }
      }
    }
}

// Returns the groups that have just these members, in order. That's one, until the numbers run out.
pub fn Groups.add(edit self, members: [u32]) -> List<u32> {
  proved require every member in members { member < @operation_count() }

  claim @extends(old self)
  claim result.size <= members.size and every group in result { group < @count() }
  claim every member in members {
    any group in result { @has(group, member) }
  }

  claim every group in result {
    every member in 0..@operation_count() {
      if @has(group, member) {
        any each in members { each == member }
      }
    }
  }

  claim never panics

  if members.size < 2 or @count() == u32.max_value() { return members }
  @larger.push(members)
  [u32(@count() - 1)]
}
