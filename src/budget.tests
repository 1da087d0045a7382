import random

fn rough(wear: Wear) -> Need { Need { pass: :rough, wear } }
fn finish(wear: Wear) -> Need { Need { pass: :finish, wear } }

// The index and wear of each share of the first need.
fn first_shares(lives: [Life], needs: [Need]) -> List<(Int, Int)> {
  share_out(lives, needs[0], needs[1..]).map(share => (Int(share.index), Int(share.wear)))
}

test "a finishing pass takes the most worn cutter that can complete it" {
  expect first_shares([900, 99, 100, 100], [finish(100)]) == [(2, 100)]
  expect not can_meet([99, 99, 99], [finish(100)])
  expect not can_meet([], [finish(1)])
}

test "a roughing pass uses up worn cutters first" {
  expect first_shares([900, 30, 0, 20], [rough(100)]) == [(3, 20), (1, 30), (0, 50)]
  expect can_meet([50, 50], [rough(100)])
  expect not can_meet([50, 49], [rough(100)])
}

test "a roughing pass leaves the life that a later finishing pass needs" {
  expect first_shares([60, 70], [rough(70), finish(60)]) == [(1, 70)]
  expect first_shares([60, 70], [rough(65), finish(65)]) == [(0, 60), (1, 5)]
}

test "finishing passes are packed where the best fit for each would fail" {
  // The 5 fits best on the 6, but then the 3s and the 4 don't all fit on the 9.
  needs = [finish(5), finish(4), finish(3), finish(3)]
  expect can_meet([6, 9], needs)
  expect first_shares([6, 9], needs) == [(1, 5)]
}

// Tries every cutter for every finishing pass. Roughing can have whatever is left.
fn search_finds_a_way(lives: [Int], needs: [Need]) -> Bool {
  at = needs.find_where(need => need.pass is :finish)
    else return needs.sum(need => need.wear) <= lives.sum()
  for index, life in lives {
    if life < needs[at].wear { continue }
    var left = copy lives, rest = copy needs
    left[index] -= rest.remove(at).wear
    if search_finds_a_way(left, rest) { return true }
  }

  false
}

test "a job is accepted exactly when it's possible, and is then cut to its end" (seed: u32) {
  var rng = random.new(seed)
  for _ in 0..50 {
    var needs = List<Need>()
    for _ in 0..1 + rng.below(7) {
      needs.push(Need {
        pass: if rng.chance(0.75) { :finish } else { :rough },
        wear: 1 + rng.below(9),
      })
    }

    // The cutters have about as much life as the job needs, which is where packing is hard.
    var lives = List<Life>.filled(1 + rng.below(4), 0)
    for _ in 1..needs.sum(need => need.wear) + rng.below(5) { lives[rng.below(lives.size)] += 1 }

    expect can_meet(lives, needs) == search_finds_a_way(lives.map(life => Int(life)), needs)
    if not can_meet(lives, needs) { continue }
    for at, need in needs {
      shares = share_out(lives, need, needs[at + 1..])
      expect shares.sum(share => share.wear) == need.wear
      expect need.pass is :rough or shares.size == 1
      for share in shares {
        expect share.wear <= lives[share.index]
        lives[share.index] -= share.wear
      }
    }
  }
}
