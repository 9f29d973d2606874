// What the user asked `write` for. The plan and the report both go by these.
import ./network { Link, Quality }

// `limit` is the most bytes that the frame may take. With no `poor_below`, no link is poor.
pub data Settings { limit: u16, gateways: List<u16> = [], poor_below: Quality? = none }

pub fn Settings.is_poor(self, link: Link) -> Bool {
  @poor_below is some(threshold) and link.quality < threshold
}

// Claims say this in place of `is_poor`, so that a slip there can't change them too.
pub spec fn Settings.is_good(self, link: Link) -> Bool {
  @poor_below is none or (@poor_below is some(threshold) and link.quality >= threshold)
}
