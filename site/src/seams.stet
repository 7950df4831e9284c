// Tells a ring from a seam, whose two sides lie together all the way, as when a line turns sharply
// or goes back over itself.
import ./allowance { Allowance }
import ./contacts { Contact }
import ./point { Point }
import ./skeleton { Joint, Limb, Skeleton }
import ./stroke { evenly_spaced, is_closed }

// Two lines that are never further apart than this make a seam, and not a ring.
const widest_seam = 10.0

// What it costs, of the allowance, to move a zip and to trace a bone.
const steps_to_zip = 3
const steps_to_trace = 20

pub fn is_known_seam(skeleton: Skeleton, contact: Contact, edit allowance: Allowance) -> Bool {
  // The simpler rule for seams is that nothing is one, since a ring must not go without its bead.
  if allowance.is_spent() { return false }
  ring = ring_closed_by(skeleton, contact, edit allowance)
  if is_seam(ring, edit allowance) { return true }
  for limb in skeleton.limbs {
    if is_seam_to_cut(limb, contact, edit allowance) { return true }
  }

  false
}

// The way round from one side of a contact to the other, along the bones. It goes straight across
// from one stem's root to another's, since their threads to the egg enclose nothing that was drawn.
fn ring_closed_by(skeleton: Skeleton, contact: Contact, edit allowance: Allowance) -> List<Point> {
  var out: List<Int> = [contact.joint], back: List<Int> = [contact.other]
  while out.last() != back.last() {
    edit later = if out[out.size - 1] > back[back.size - 1] { out } else { back }
    later.push(skeleton.joints[later[later.size - 1]].parent)
  }

  allowance.spend(steps_to_trace * (out.size + back.size))
  drawn = (out + back.reversed()).filter(joint => not is_egg_or_its_thread(skeleton, joint))
  evenly_spaced(drawn.map(joint => skeleton.joints[joint].drawn))
}

fn is_egg_or_its_thread(skeleton: Skeleton, joint: Int) -> Bool {
  Joint { attachment, is_ink, .. } = skeleton.joints[joint]
  attachment == 0 and not is_ink and not skeleton.limbs.any(limb => limb.first == joint)
}

// Whether the limb is a loop whose two sides lie together all the way from the contact to its cut,
// as they do along a tail. Then they share a bead. A contact's `other` is its earlier joint.
fn is_seam_to_cut(limb: Limb, contact: Contact, edit allowance: Allowance) -> Bool {
  line = limb.branch.line
  if not is_closed(line) or contact.other < limb.first or contact.joint >= limb.end() {
    return false
  }

  (one, other) = (limb.point_at(contact.joint), limb.point_at(contact.other))
  is_seam(line[max(one, other)..] + line[..min(one, other) + 1], edit allowance)
}

// Whether a line can be zipped up, by stepping in from its two ends until they meet. Each step
// moves one end or both, and the zip backs up when it's stuck.
fn is_seam(line: [Point], edit allowance: Allowance) -> Bool {
  allowance.spend(line.size)
  if not can_zip(line, 0, line.size - 1) { return false }

  // For each place of the left end, how far the right end has come. The left is always moved first,
  // so a later try can't get to a place short of that without crossing one that has failed.
  var rights = List.filled(line.size, Int(line.size)), left = 0
  rights[0] = line.size - 1
  while left >= 0 and not allowance.is_spent() {
    allowance.spend(steps_to_zip)
    right = rights[left]
    if right - left <= 1 { return true }
    if right < rights[left + 1] and can_zip(line, left + 1, right) {
      left += 1
      rights[left] = right
    } else if right - 1 < rights[left + 1] and can_zip(line, left + 1, right - 1) {
      left += 1
      rights[left] = right - 1
    } else if can_zip(line, left, right - 1) {
      rights[left] = right - 1
    } else {
      left -= 1
    }
  }

  false
}

fn can_zip(line: [Point], left: Int, right: Int) -> Bool {
  line[left].distance_to(line[right]) <= widest_seam
}
