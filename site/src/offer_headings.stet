// The answers that fit a car, under headings by topic and then by part.
import ../../share/no_part
import ../../share/topics { Topic }
import ../../src/offers { Offer }

data Group { key part_id: Text, name: Text, offers: List<Offer> }

pub view UnderHeadings(fitting: List<Offer>, item: view(Offer)) {
  for topic in Topic.all key topic {
    groups = by_part(fitting, topic)
    if groups.is_empty() { continue }
    <h3>{topic.label}</h3>
    for group in groups {
      <h4 class="eyebrow">{group.name}</h4>
      for offer in group.offers key offer.answer.id { item(offer) }
    }
  }
}

// This keeps the server's order.
fn by_part(fitting: [Offer], topic: Topic) -> List<Group> {
  var groups = Map<Text, Group>()
  for offer in fitting {
    if offer.answer.writing.topic != topic { continue }
    (part_id, name) = (offer.answer.part?.id else "", offer.answer.part?.name else no_part.label)
    groups.get_or_insert(part_id, Group { part_id, name, offers: [] }).offers.push(offer)
  }

  groups.values()
}
