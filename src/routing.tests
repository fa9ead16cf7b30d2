import ./catalog { Fallback }
import ./hours { Hours }

// Routes a call for the first office.
fn route(fallbacks: [Fallback?], is_open: [Bool]) -> Destination {
  offices = fallbacks.map(fallback => {
    Office { id: "", label: "", phone: "", hours: Hours { clauses: [] }, fallback }
  })

  destination(offices, Period { is_open }, 0)
}

test "a closed office's own fallback is used" {
  expect route([:voicemail("71")], [true]) == :staff(0)
  expect route([:voicemail("71")], [false]) == :voicemail("71")
  expect route([:message("Call later.")], [false]) == :message("Call later.")
}

test "a transfer skips offices that are closed too" {
  chain: List<Fallback?> = [:transfer(2), :voicemail("71"), :transfer(1)]
  expect route(chain, [false, true, true]) == :staff(2)
  expect route(chain, [false, true, false]) == :staff(1)
  expect route(chain, [false, false, false]) == :voicemail("71")
}

test "two offices may cover for each other, while one is open" {
  expect route([:transfer(1), :transfer(0)], [false, true]) == :staff(1)
  expect route([:transfer(1), :transfer(0)], [false, false]) fails :circle
}

test "a closed office needs a fallback" {
  expect route([:transfer(1), none], [false, false]) fails :no_fallback(1)
}
