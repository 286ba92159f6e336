// What a user can set for the search.

import ./records { Positive }

pub data Options {
  // The most fields in a key, or on the deciding side of a dependency.
  max_set_size: Positive = 2,
  // The most values remembered for each set of fields. This many records are also kept from the
  // start of the feed, for the candidates that come up later.
  sample_size: Positive = 4096,
  // Another seed samples other values. The same one always gives the same report.
  seed: u64 = 0,
}
