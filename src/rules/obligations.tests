import json
import ./amendment { Signature, Terms }

const signature = Signature { account_id: 1, at: Moment.epoch() }

fn signed(number: Int, terms: Terms) -> Amendment {
  amendment.offer(number, :seller, terms, signature).countersigned(signature, 0)
}

fn repair(line: Line) -> Term { Term { remedy: :repair, lines: [line] } }

const credit_for_two = Term { remedy: :credit, lines: [1, 2], amount: 900.00 }

test "one credit replaces several lines, and leaves the others alone" {
  history = [signed(1, [repair(1), repair(2), repair(3)]), signed(2, [credit_for_two])]
  expect agreed(history) == [
    Obligation { amendment: 1, term: repair(3) },
    Obligation { amendment: 2, term: credit_for_two },
  ]
}

test "one side's signature binds nobody" {
  expect agreed([amendment.offer(1, :seller, [credit_for_two], signature)]).is_empty()
  expect agreed([amendment.offer(1, :buyer, [credit_for_two], signature)]).is_empty()
}

test "a credit is replaced whole or not at all" {
  obligations = agreed([signed(1, [credit_for_two])])
  expect left_behind(obligations, [repair(1)]) == 2
  expect left_behind(obligations, [repair(1), repair(2)]) is none
  expect left_behind(obligations, [repair(3)]) is none
}

test "terms that could be read in two ways aren't accepted" {
  expect json.try_decode<Terms>(`[{"remedy":"credit","lines":[1,2],"amount":0.01}]`) is not none
  for terms in [
    `[]`,
    `[{"remedy":"repair","lines":[1]},{"remedy":"credit","lines":[2,1],"amount":5}]`,
    `[{"remedy":"credit","lines":[1,1],"amount":5}]`,
    `[{"remedy":"credit","lines":[],"amount":5}]`,
    `[{"remedy":"credit","lines":[1]}]`,
    `[{"remedy":"credit","lines":[1],"amount":0}]`,
    `[{"remedy":"credit","lines":[1],"amount":-5}]`,
    `[{"remedy":"credit","lines":[1],"amount":5.005}]`,
    `[{"remedy":"repair","lines":[1],"amount":5}]`,
    `[{"remedy":"waive","lines":[1,2]}]`,
  ] {
    expect json.try_decode<Terms>(terms) is none
  }
}
