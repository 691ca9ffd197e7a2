// Has `stet prove` cover the inner modules' `pub` functions for any caller, as `stet add` does.
//
// Otherwise one that takes a closure is only proved for those that the package passes. That can
// pass here and fail for every user. So import each inner module, and call nothing.

import ./algebra
import ./alignment
import ./candidates
import ./completion
import ./completion_rules
import ./entries
import ./finite
import ./fit
import ./frame
import ./gear
import ./ideal
import ./kind
import ./lookup
import ./neighbors
import ./own_turn
import ./patches
import ./pool
import ./products

// allow(unread): it's imported only to be proved.
import ./ranking
import ./reach
import ./rotation
import ./round
import ./tally
import ./ties
import ./turn_lemmas
import ./turn_rules
