// Finds the places where a closed loop comes apart for coiling, each of which gets a bead. A stroke
// that's a loop opens at its cut. A ring of several strokes, or a stroke that crosses itself, opens
// at a contact, unless it's only a seam.
import ./allowance { Allowance, most_steps }
import ./contacts { Contact, contact_gap, find_contacts, is_contact }
import ./seams { is_known_seam }
import ./skeleton { Limb, Skeleton }
import ./stroke { SheetPoint, is_closed }

// One bead serves for all the rings that close this near to it.
const bead_spacing = 14.0

// A bead is on both joints of its contact.
pub fn find_beads(skeleton: Skeleton, steps: Int = most_steps) -> List<Contact> {
  claim every limb in skeleton.limbs { not is_closed(limb.branch.line) or result.has(cut_of(limb)) }
  claim every bead in result { is_contact(bead, skeleton.joints) }

  var beads = skeleton.limbs.filter(limb => is_closed(limb.branch.line)).map(cut_of)
  prove every limb in skeleton.limbs {
    if is_closed(limb.branch.line) { is_contact(cut_of(limb), skeleton.joints) }
  } by {
    line = limb.branch.line
    if is_closed(line) { ends_touch(line[0], line[line.size - 1]) }
  }

  // Each search has its own allowance, so a pile that spends one leaves the other whole.
  var for_contacts = Allowance { steps }, for_seams = Allowance { steps }
  for contact in find_contacts(skeleton, edit for_contacts) {
    spot = skeleton.joints[contact.joint].drawn
    has_bead = beads.any(it => skeleton.joints[it.joint].drawn.distance_to(spot) < bead_spacing)
    if not has_bead and not is_known_seam(skeleton, contact, edit for_seams) { beads.push(contact) }
  }

  beads
}

pub fn cut_of(limb: Limb) -> Contact {
  Contact { joint: limb.joint_at(0), other: limb.joint_at(limb.branch.line.size - 1) }
}

proof fn ends_touch(first: SheetPoint, last: SheetPoint) {
  require first == last

  claim first.distance_to(last) <= contact_gap
}
