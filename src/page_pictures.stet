// Reads the alternatives that an <img> offers, along with the sources of its <picture>.
import ./address { Base }
import ./attributes { media, word }
import ./condition { Condition }
import ./css_syntax
import ./html_parser { Tag }
import ./offer { Candidate, Offer }

// It only has sources from a <picture> up to its <img>.
pub type PictureReader { sources: List<Offer>? }

pub fn PictureReader.new() -> PictureReader { PictureReader { sources: none } }
pub fn PictureReader.open(edit self) { @sources = some([]) }
pub fn PictureReader.close(edit self) { @sources = none }

pub fn PictureReader.read_source(edit self, tag: Tag, base: Base) {
  when = Condition.all_of([offer.support_for(:picture, word(tag, "type")), media(tag)])
  source = set_offer(tag, img_names, when, base)
  if not source.candidates.is_empty() and edit @sources is some(sources) { sources.push(source) }
}

pub fn PictureReader.read_img(edit self, tag: Tag, parent: Str, base: Base) -> List<Offer> {
  var sources = @sources.take() else []

  // A browser ignores the sources if the <img> is wrapped in another element, such as a link.
  if parent != "picture" {
    for edit source in sources {
      source.condition = :all_of([condition.unknown, source.condition])
    }
  }

  own = offers_in(tag, img_names, condition.always, base)
  if own[0].sizes is [first, ..] and first.length is :laid_out {
    for edit source in sources {
      if source.sizes.is_empty() { source.sizes = own[0].sizes }
    }
  }

  sources + own
}

pub fn read_preload(link: Tag, base: Base) -> List<Offer> {
  offers_in(link, link_names, media(link), base)
}

// What a tag calls the attributes for its plain address, its set and its sizes.
data AttributeNames { plain: Str, set: Str, sizes: Str }

const img_names = AttributeNames { plain: "src", set: "srcset", sizes: "sizes" }
const link_names = AttributeNames { plain: "href", set: "imagesrcset", sizes: "imagesizes" }

// The plain address is one more candidate for 1x, unless the set is by width and so replaces it.
fn offers_in(tag: Tag, names: AttributeNames, when: Condition, base: Base) -> List<Offer> {
  var offers: List<Offer> = [set_offer(tag, names, when, base)]
  target = base.resolve(tag.get(names.plain) else "")
  if target is :nothing { return offers }

  if offers[0].candidates.any(candidate => candidate.sharpness is :width(_)) {
    offers.push(Offer.only(target, :fixed(:no)))
  } else {
    offers[0].candidates.push(Candidate { target })
  }

  offers
}

fn set_offer(tag: Tag, names: AttributeNames, take when: Condition, base: Base) -> Offer {
  // A source is as lazy as the <img> that's still to come.
  is_lazy = tag.name == "source" or word(tag, "loading") == "lazy"
  Offer {
    condition: when,
    candidates: offer.read_srcset(tag.get(names.set) else "", base),
    sizes: offer.read_sizes(css_syntax.parse(tag.get(names.sizes) else ""), is_lazy),
  }
}
