// A whole review as a file, to keep or to hand to a colleague.
import json
import ./order { find_circle }
import ./review { Review }
import ./trace { Items, Trace }

pub fn write_review(review: Review) -> Text { json.encode(review) }

fn has_sound_links(trace: Trace, items: Items) -> Bool {
  items.all((_, item) => {
    Set.of(item.follows).size == item.follows.size
      and item.follows.all(source => trace.item(source) is not none)
  })
}

// Reading a Review tests the claims on its type. The rest is that its links can be followed.
pub fn can_be_followed(trace: Trace) -> Bool {
  has_sound_links(trace, trace.before)
    and has_sound_links(trace, trace.now)
    and find_circle(trace) is none
}

pub fn read_review(text: Str) -> Review? {
  review = try json.try_decode<Review>(text)
  if can_be_followed(review.trace) { review } else { none }
}
