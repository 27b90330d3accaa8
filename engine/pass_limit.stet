// Decides when one report has passed a step too often, as an endless loop would.

import ./crowds { Crowd }
import ./layout { Layout }
import ./passes { Passes, Place }
import ./tokens { Token, Tokens }

// Each place allows `max_passes`, and as many more as the crowd adds there.
pub type PassLimit {
  pub readonly max_passes: Size,
  pub readonly passes: Passes,
  pub readonly crowd: Crowd,

  // The place of the latest pass. It's kept so that each pass can write its indexes over the last
  // one's, and needn't allocate a list.
  pub readonly latest: Place,
}

pub fn PassLimit.new(max_passes: Size, take crowd: Crowd) -> PassLimit {
  PassLimit { max_passes, passes: Passes.new(), crowd, latest: Place { step: 0, indexes: [] } }
}

// Counts the pass of a token that's leaving its step, and returns whether that's within the limit.
pub fn PassLimit.add_pass(edit self, layout: Layout, tokens: Tokens, token: Token) -> Bool {
  proved require @crowd.is_valid(layout)
  claim terminates
  claim @max_passes == old @max_passes
  claim @crowd.is_valid(layout) and @crowd.is_of((old @crowd).resting, (old @crowd).leaving)
  claim @latest.step == token.step
    and @latest.indexes == tokens.items_outside(token.within).map(item => item.index)
  claim every place: Place {
    @passes.at(place) == (old @passes).at(place) + Int(place == @latest)
  }

  claim result == (@passes.at(@latest) <= @max_passes + @crowd.extra_at(layout, @latest))

  @latest.step = token.step
  tokens.write_indexes_around(token.within, edit @latest.indexes)
  extra = @passes.add(@latest) - @max_passes
  extra <= 0 or extra <= @crowd.extra_passes(layout, @latest)
}
