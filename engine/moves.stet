// Moves tokens along the arrows until each one has to wait.

import ./layout { ArrowIndex, Layout }
import ./tokens { Token, Tokens }

// Sends each of `leaving` on from its step, and adds to `tokens` those that come to rest.
pub fn advance(layout: Layout, edit tokens: Tokens, leaving: [Token]) {
  var moving = Deque<Token>()
  for token in leaving { moving.push_back(token) }
  while moving.pop_front() is some(token) {
    for arrow in layout.steps[token.step].outputs {
      arrive(layout, edit tokens, edit moving, arrow)
    }
  }
}

fn arrive(layout: Layout, edit tokens: Tokens, edit moving: Deque<Token>, arrow: ArrowIndex) {
  token = Token { step: layout.arrows[arrow].to }
  match layout.steps[token.step].kind {
    :start => moving.push_back(token)
    :task => _ = tokens.add(token)
    :end => {}
  }
}
