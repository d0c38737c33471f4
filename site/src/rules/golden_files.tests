// Reviews just as the page once saved them. They have to go on opening.

pub const first_release: Str = embed "golden/first_release.review.json"

// These two were saved before lost links took a verdict.
pub const over_a_removal: Str = embed "golden/signed_over_a_removal.review.json"
pub const after_a_rewording: Str = embed "golden/signed_after_a_rewording.review.json"

// And this one before a finding outlasted its verdict.
pub const over_a_finding: Str = embed "golden/signed_over_a_finding.review.json"

// This one is version 3, which the page still writes.
pub const after_rework: Str = embed "golden/signed_after_rework.review.json"
