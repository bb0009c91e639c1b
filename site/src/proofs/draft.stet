// Why a draft keeps its rules under other orders, and leaves those who have gone as they were.
part of draft

proof fn is_stuck_alike(
  one: Network,
  other: Network,
  groups: [Group],
  home: Int,
  from: Int,
  minute: Int,
) {
  require bind_alike(one, other, from), from <= minute, is_stuck(one, groups, home, minute)
  claim is_stuck(other, groups, home, minute)

  prove every group: Group {
    if can_take(other, groups, group) { can_take(one, groups, group) }
  }
}

proof fn only_the_first_have_gone(gone: [Group], all: [Group], minute: Int) {
  require all.starts_with(gone), every group in gone { departure(group) < minute }
  require every group in all[gone.size..] { departure(group) >= minute }

  claim rules.gone_before(all, minute) == gone
}
