// A club that's being put together a row at a time.
import unicode
import ../rules/club { AlbumPage, Member, StampSet }
import ../rules/grade { Grade }
import ../rules/lots { LotId, Stamp }
import ../rules/money { Stake, read_pence }
import ./cells {
  is_same_name, name_key, read_amount, read_grade, read_kind, read_name, without_dashes,
}
import ./labels { means_single, read_label }
import ./lists { ListKind }
import ./rows { Row, Unreadable }
import ./singles { single_id }

pub type ClubDraft {
  pub readonly members: List<Member> = [],
  pub readonly sets: List<StampSet> = [],
  pub readonly stamps: List<Stamp> = [],
  pub readonly pages: List<AlbumPage> = [],
  // A set that's spelled out in the list of sets has just those spaces. Any other set grows as its
  // stamps are mentioned.
  spelled_out: Set<Int> = Set(),
  sets_by_key: Map<Text, Int> = Map(),
}

pub fn ClubDraft.new() -> ClubDraft { ClubDraft {} }

pub fn ClubDraft.add_set(edit self, row: Row) {
  claim @stamps == old @stamps

  name = read_name(row.cell(0), "set's name")
  spaces = names_from(row, 1)
  if spaces.is_empty() {
    fail Unreadable { reason: "List the stamps of {name} after its name." }
  }

  set = @set_named(name)
  if @spelled_out.has(set) { fail Unreadable { reason: "{name} is listed twice." } }
  for space in spaces { _ = @space_named(set, space) }
  @spelled_out.add(set)
}

pub fn ClubDraft.add_member(edit self, row: Row) {
  claim @stamps == old @stamps

  name = read_name(row.cell(0), "name")
  refuse_total(name)
  if @member_named(name) is not none { fail Unreadable { reason: "{name} is listed twice." } }

  refuse_split_amount(row, 1)
  stake = Stake.of(read_amount(row.cell(1), "stake"))
    else fail Unreadable { reason: "A stake has to be at least a penny." }
  kind = read_kind(row.cell(2))
  lowest_grade = if row.cell(2).is_empty() { Grade.poor } else { read_grade(row.cell(2)) }
  refuse_extra_cells(row, :members)
  @members.push(Member { name, stake, lowest_grade, kind })
}

pub fn ClubDraft.add_stamp(edit self, row: Row) {
  claim if succeeds { gains_stamp(old @stamps, @stamps, row) }

  kind = read_kind(row.cell(2))
  (set_name, name) = (read_name(row.cell(0), "set"), read_name(row.cell(1), "stamp"))
  if name.has(',') or name.has(';') {
    fail Unreadable { reason: "In a list of gaps, “{name}” would read as two stamps. Reword it." }
  }

  grade = read_grade(row.cell(2))
  refuse_split_amount(row, 3)
  value = read_amount(row.cell(3), "value")
  refuse_extra_cells(row, :stamps)

  set = @set_named(set_name)
  space = @space_named(set, name)
  condition = row.cell(2)
  lot = if read_label(row.cell(4)) is some(label) {
    @refuse_label_of_other_set(set, label, row.cell(4))
    LotId.joined(label)
  } else {
    single_id(set_name, name, condition)
  }

  @stamps.push(Stamp { set, space, condition, grade, kind, value, lot })
}

pub spec fn gains_stamp(before: [Stamp], after: [Stamp], row: Row) -> Bool {
  after.last() is some(stamp) and after == before + [stamp] and is_read_from(stamp, row)
}

// Whether the stamp has the row's value, and its label or lack of one.
pub spec fn is_read_from(stamp: Stamp, row: Row) -> Bool {
  label = name_key(row.cell(4))
  read_pence(row.cell(3)) == stamp.value
    and if means_single(label) { stamp.lot is :single(_, _) } else { stamp.lot == :joined(label) }
}

// A second row for the same member and set adds to the first.
pub fn ClubDraft.add_gaps(edit self, row: Row) {
  claim @stamps == old @stamps

  name = read_name(row.cell(0), "member")
  member = @member_named(name)
    else fail Unreadable { reason: "{name} isn't in the list of members." }
  set_name = read_name(row.cell(1), "set")
  missing = names_from(row, 2)
  if missing.is_empty() {
    fail Unreadable { reason: "List the stamps that {name} lacks." }
  }

  set = @set_named(set_name)
  page = @page_for(member, set)
  for stamp in missing {
    space = @space_named(set, stamp)
    if not @pages[page].gaps.has(space) { @pages[page].gaps.push(space) }
  }
}

pub fn ClubDraft.has_stamps_from(self, set_name: Str) -> Bool {
  set = @sets_by_key.get(name_key(set_name)) else return false
  @stamps.any(stamp => stamp.set == set)
}

fn ClubDraft.member_named(self, name: Str) -> Int? {
  @members.find_where(member => is_same_name(member.name, name))
}

fn ClubDraft.set_named(edit self, name: Str) -> Int {
  if @sets_by_key.get(name_key(name)) is some(found) { return found }
  @sets_by_key[name_key(name)] = @sets.size
  @sets.push(StampSet { name, spaces: [] })
  @sets.size - 1
}

fn ClubDraft.space_named(edit self, set: Int, name: Str) -> Int {
  if @sets[set].spaces.find_where(space => is_same_name(space, name)) is some(found) {
    return found
  }

  if @spelled_out.has(set) {
    known = @sets[set].spaces.join(", ")
    fail Unreadable { reason: "{@sets[set].name} has no “{name}”. The list of sets gives {known}." }
  }

  @sets[set].spaces.push(name)
  @sets[set].spaces.size - 1
}

fn ClubDraft.page_for(edit self, member: Int, set: Int) -> Int {
  if @pages.find_where(page => page.member == member and page.set == set) is some(found) {
    return found
  }

  @pages.push(AlbumPage { member, set, gaps: [] })
  @pages.size - 1
}

fn ClubDraft.refuse_label_of_other_set(self, set: Int, label: Str, written: Str) {
  lot = LotId.joined(label)
  if @stamps.first_where(stamp => stamp.set != set and stamp.lot == lot) is some(other) {
    fail Unreadable {
      reason: "“{written}” already joins stamps of {@sets[other.set].name}. Use a new label.",
    }
  }
}

// A spreadsheet may have several names in one cell, or a cell for each.
fn names_from(row: Row, column: Size) -> List<Text> {
  all = row.cells[min(column, row.cells.size)..].join(",").replace(";", ",")
  names = all.split(',').list().map(name => Text(unicode.trim(name)))
  names.filter(name => not without_dashes(name).is_empty())
}

// The sum under a spreadsheet's stakes would otherwise be given half of the collection.
fn refuse_total(name: Str) {
  folded = name_key(name)
  words = unicode.split_where(folded, it => not unicode.is_word_char(it))
  if words.any(word => word is "total" | "totals" | "subtotal") {
    fail Unreadable { reason: "“{name}” looks like a total, and not a member. Delete this line." }
  }
}

// Between commas, 1,250.00 would otherwise be read as £1, and 3,5 as £3. After an amount that
// already has its decimals, a whole number can only be a label.
fn refuse_split_amount(row: Row, column: Int) {
  next = row.cell(column + 1)
  is_label = next.parse_digits(10) is not none and row.cell(column).has('.')
  if row.separator == ',' and read_pence(next) is not none and not is_label {
    fail Unreadable {
      reason: "“{row.cell(column)},{next}” looks like one amount. Write it with no comma, as in 1250.50.",
    }
  }
}

// A cell past the last column may be a label that has slipped, or the whole of the next line.
fn refuse_extra_cells(row: Row, list: ListKind) {
  headings = list.headings()
  for column, cell in row.cells {
    if column >= headings.size and not cell.is_empty() {
      fail Unreadable {
        reason: "There's no column for “{cell}”. The columns are {headings.join(", ")}.",
      }
    }
  }
}
