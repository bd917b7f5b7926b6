// Reads the pictures and fonts that a CSS value offers, including image sets and cursors.
import ./address { Base, Target }
import ./condition { Amount, Condition }
import ./css_syntax { Node }
import ./css_value
import ./offer { Candidate, Offer }

pub fn read_pictures(
  property: Str,
  value: [Node],
  resolve: fn(Str) -> Target,
) -> List<List<Offer>> {
  if property == "cursor" {
    as_layer(read_cursors(value, resolve))
  } else {
    read_layers(value, resolve)
  }
}

fn as_layer(take offers: List<Offer>) -> List<List<Offer>> {
  if offers.is_empty() { [] } else { [offers] }
}

// Reads a list of which only the first usable address loads.
fn read_cursors(value: [Node], resolve: fn(Str) -> Target) -> List<Offer> {
  var offers = List<Offer>()
  for item in css_syntax.items(value) {
    match item {
      [:url(written), ..] => offers.push(Offer.only(resolve(written)))
      [:call("image-set" | "-webkit-image-set", set), ..] =>
        offers.append(read_image_set(set, resolve))
      [:call("var", fallback), ..] => for each in read_cursors(fallback, resolve) {
        offers.push(Offer { ..each, condition: condition.unknown })
      }
      else => {}
    }
  }

  offers
}

// A browser skips a source that it can't use or doesn't understand, and loads the next.
pub fn read_font_sources(value: [Node], base: Base) -> List<List<Offer>> {
  offers = css_syntax.items(value).filter_map(item => {
    [:url(written), ..] = item else return none
    target = base.resolve(written)
    when = match css_syntax.without_spaces(item[1..]) {
      [] => offer.support_by_name(:font, target)
      [:call("format", arguments)]
        if css_syntax.trim(arguments) is [:string(format) | :word(format)] =>
          offer.support_for(:font, format)
      else => css_value.acceptance_of(item[1..])
    }

    Offer.only(target, when)
  })

  as_layer(offers)
}

// Looks for the type("image/avif") that may follow an address.
fn support_in(item: [Node]) -> Condition {
  for node in item {
    if node is :call("type", arguments) and css_syntax.trim(arguments) is [:string(format), ..] {
      return offer.support_for(:picture, format)
    }
  }

  condition.always
}

pub fn read_layers(value: [Node], resolve: fn(Str) -> Target) -> List<List<Offer>> {
  var layers = List<List<Offer>>()
  for node in value {
    match node {
      :url(written) => layers.push([Offer.only(resolve(written))])
      :call("image-set" | "-webkit-image-set", set) => layers.push(read_image_set(set, resolve))
      :call(_, arguments) => layers.append(read_layers(arguments, resolve))
      else => {}
    }
  }

  layers
}

// A browser chooses among the formats that it knows, which may be only the common ones.
fn read_image_set(set: [Node], resolve: fn(Str) -> Target) -> List<Offer> {
  var all = List<Candidate>(), common = List<Candidate>(), rare = List<Offer>()
  for item in css_syntax.items(set) {
    [:url(written) | :string(written), ..] = item else continue
    densities = item.filter_map(node => if node is :word(word) {
      condition.read_resolution(word)
    } else {
      none
    })

    sharpness = offer.Sharpness.density(Amount(densities.first() else 1.0))
    candidate = Candidate { target: resolve(written), sharpness }
    all.push(candidate)
    support = support_in(item)
    if support == condition.always {
      common.push(candidate)
    } else {
      rare.push(Offer.only(candidate.target, support))
    }
  }

  // With several rare formats, any one may be the best that a browser knows.
  var offers: List<Offer> = if Set.of(rare.map(each => each.condition)).keys() is [support] {
    [Offer { condition: support, candidates: all }]
  } else {
    rare
  }

  if set.any(may_hide_picture) { offers.push(Offer.only(:unknown, condition.unknown)) }
  offers + [Offer { condition: condition.always, candidates: common }]
}

// Such as var() or calc(), which may give an option its address or its density.
fn may_hide_picture(node: Node) -> Bool {
  node is :call(name, _) and name != "type" and not name.ends_with("gradient")
}
