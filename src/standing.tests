import ./fleet { large, listed_address, odd, sample, small, unlisted_address }
import ./helpers { typical, widest }

fn at(address: Addr) -> Standing { Standing(sample(), address) }

test "a behavior that two kinds share counts once" {
  expect at(unlisted_address).narrow(widest).size == 6 + 13 + 24 - 1
}

test "a listed unit has only the behaviors of the kinds on its line" {
  expect at(listed_address).narrow(widest).size == 6 + 24
}

test "a kind remains if it's allowed at the address and has a remaining behavior" {
  expect at(unlisted_address).remaining_kinds(Set.of([typical])) == [small, large]
  expect at(listed_address).remaining_kinds(Set.of([typical])) == [small]
  expect at(unlisted_address).remaining_kinds(Set()) == []
}

test "without its line, a listed unit may be any kind" {
  :listed(listing) = at(listed_address) else panic("it should be listed")
  expect listing.line == 4 and listing.without_line() == :any_kind([small, large, odd])
}
