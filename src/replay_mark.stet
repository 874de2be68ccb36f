// Tells analysts when a record or a page was read from a half-replayed history.
import format
import json { Json }
import ./state { State }

pub data Marked<Body> { body: format.Flat<Body>, replaying: Bool = false }
pub Marked<Body: Json> is Json { omits_defaults = true }

// The body has to be from this state, so that it and the mark describe the same moment.
pub fn marked<Body: Owned>(state: State, take body: Body) -> Marked<Body> {
  Marked { body: format.Flat(body), replaying: state.is_replaying() }
}
