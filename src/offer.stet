// Alternatives, such as a picture's sources or a font's formats, and which of them a screen takes.
import ./address { Base, Target }
import ./condition { Amount, Answers, Condition, Scope, is_true }
import ./css_syntax { Node }
import ./screen { Screen }

// What a srcset says about a file: the density that it's drawn for, or its width in pixels.
pub type Sharpness = density(Amount) | width(Int)
pub data Candidate { target: Target, sharpness: Sharpness = :density(Amount(1.0)) }

// One entry of a `sizes` attribute, which says how wide a picture is drawn.
pub data DrawnWidth { condition: Condition, length: Length }

pub type Length =
  | pixels(Amount)
  | percent_of_viewport(Amount)
  | formula(Text)  // such as calc(…), which isn't worked out
  | laid_out       // the element's own width

// A browser takes the first offer whose condition holds, and then one of its candidates.
pub data Offer { condition: Condition, candidates: List<Candidate>, sizes: List<DrawnWidth> = [] }

pub fn Offer.only(take target: Target, take when: Condition = condition.always) -> Offer {
  Offer { condition: when, candidates: [Candidate { target }] }
}

pub fn all_targets(offers: [Offer]) -> List<Target> {
  offers.flat_map(each_offer => each_offer.candidates.map(candidate => candidate.target))
}

spec fn is_taken(offers: [Offer], at: Int, screen: Screen, answers: Answers) -> Bool {
  0 <= at < offers.size
    and is_true(offers[at].condition, screen, answers)
    and every earlier in 0..at { not is_true(offers[earlier].condition, screen, answers) }
}

spec fn takes(offers: [Offer], offer: Offer, screen: Screen, answers: Answers) -> Bool {
  any at in 0..offers.size {
    is_taken(offers, at, screen, answers) and offers[at] == offer
  }
}

spec fn none_is_true(offers: [Offer], screen: Screen, answers: Answers) -> Bool {
  every offer in offers { not is_true(offer.condition, screen, answers) }
}

spec fn has_one_of(targets: [Target], candidates: [Candidate]) -> Bool {
  candidates.is_empty() or any candidate in candidates { targets.has(candidate.target) }
}

spec fn is_candidate(target: Target, candidates: [Candidate]) -> Bool {
  any candidate in candidates { candidate.target == target }
}

// Returns every target that the screen might take. There are several only if a condition or a
// width isn't settled by the screen, and even then a browser loads just one of them.
pub fn possible_targets(offers: [Offer], screen: Screen) -> List<Target> {
  // No offer that a visitor takes is left out.
  claim every answers: Answers {
    every at, offer in offers {
      if is_taken(offers, at, screen, answers) { has_one_of(result, offer.candidates) }
    }
  }

  // An offer that can't hold is left out, and so is any after one that has to.
  claim every target in result {
    any at, offer in offers {
      is_candidate(target, offer.candidates)
        and offer.condition.on(screen) != :no
        and every earlier in 0..at { offers[earlier].condition.on(screen) != :yes }
    }
  }

  var targets = List<Target>()
  for offer in offers {
    truth = offer.condition.on(screen)
    if truth == :no { continue }
    offer.add_targets(screen, edit targets)
    if truth == :yes { break }
  }

  targets
}

fn Offer.add_targets(self, screen: Screen, edit targets: List<Target>) {
  claim has_one_of(targets, @candidates) and every target in old targets { targets.has(target) }
  claim every target in targets {
    (old targets).has(target) or is_candidate(target, @candidates)
  }

  if @candidates is [only] { return targets.push(only.target) }
  for width in possible_widths(@sizes, screen) {
    targets.append(targets_at(@candidates, width, screen))
  }
}

// Returns the offers without what the screen settles, so that two lists can be compared.
pub fn left_open(offers: [Offer], screen: Screen) -> List<Offer> {
  // A visitor takes the same offer from both lists. So if two lists leave the same offers open,
  // nobody takes one offer from the first and another from the second.
  claim every answers: Answers {
    every at, offer in offers {
      if is_taken(offers, at, screen, answers) {
        takes(result, offer.left_open(screen), screen, answers)
      }
    }
  }

  var open = List<Offer>()
  for done, offer in offers {
    invariant every answers: Answers {
      if none_is_true(offers[..done], screen, answers) { none_is_true(open, screen, answers) }
    }

    truth = offer.condition.on(screen)
    if truth != :no { open.push(offer.left_open(screen)) }
    if truth == :yes { break }
  }

  open
}

fn Offer.left_open(self, screen: Screen) -> Offer {
  claim every answers: Answers {
    is_true(result.condition, screen, answers) == is_true(@condition, screen, answers)
  }

  // It still says which files go with that condition.
  claim every each in result.candidates { is_candidate(each.target, @candidates) }
  claim result.candidates.size == @candidates.size or result.candidates.size == 1

  when = @condition.left_open(screen)
  var targets = List<Target>()
  @add_targets(screen, edit targets)
  if targets is [target] { return Offer.only(target, when) }

  candidates =
    @candidates.sorted_by(each => if each.sharpness is :width(width) { width } else { 0 })
  Offer { condition: when, candidates, sizes: @sizes }
}

// How far a browser's choice holds, among offers that were left open.
pub fn scope_of(offers: [Offer]) -> Scope {
  condition.narrowest(offers.map(offer => offer.condition.scope()) + offers.map(scope_of_width))
}

fn scope_of_width(offer: Offer) -> Scope {
  if offer.sizes.any(size => size.length is :laid_out) { return :element }
  if offer.candidates.size > 1 { :page } else { :browser }
}

// A width is none if only layout could tell it.
fn possible_widths(sizes: [DrawnWidth], screen: Screen) -> List<F64?> {
  var widths = List<F64?>()
  for size in sizes {
    truth = size.condition.on(screen)
    if truth != :no { widths.push(size.length.on(screen)) }
    if truth == :yes { return widths }
  }

  widths.push(Length.percent_of_viewport(Amount(100.0)).on(screen))
  widths
}

fn Length.on(self, screen: Screen) -> F64? {
  match self {
    :pixels(pixels) => pixels.value()
    :percent_of_viewport(percent) => F64(try screen.viewport?.width) * percent.value() / 100.0
    :formula(_) | :laid_out => none
  }
}

fn targets_at(candidates: [Candidate], drawn_width: F64?, screen: Screen) -> List<Target> {
  // A srcset leaves just one file, unless it goes by a width that isn't known.
  claim result.size <= 1
    or (drawn_width is none and any each in candidates { each.sharpness is :width(_) })

  var densities = List<F64>()
  for candidate in candidates {
    densities.push(match candidate.sharpness {
      :density(density) => density.value()
      :width(width) => F64(width) / (drawn_width else return candidates.map(each => each.target))
    })
  }

  chosen = best_density(densities, screen.pixel_ratio()) else return []
  [candidates[chosen].target]
}

// Chooses the lowest density that's sharp enough, or else the highest. The first wins a tie.
fn best_density(densities: [F64], wanted: F64) -> Size? {
  densities.find_min_by(density => if density >= wanted { (0, density) } else { (1, -density) })
}

const spaces = ascii_set(" \t\n\r\x0c")
const separators = ascii_set(" \t\n\r\x0c,")

// Reads a srcset as the HTML standard does. An address may contain commas, and a candidate whose
// descriptor is wrong is dropped.
pub fn read_srcset(srcset: Str, base: Base) -> List<Candidate> {
  var candidates = List<Candidate>(), rest = srcset
  loop {
    rest = rest[rest.skip(0, separators)..]
    if rest.is_empty() { return candidates }

    var written = rest[..(rest.find_in(spaces) else rest.size)], descriptor: Str = ""
    rest = rest[written.size..]
    if written.ends_with(",") {
      written = written.trim_chars(",")
    } else {
      descriptor = rest[..rest.find_or_end(',')]
      rest = rest[descriptor.size..]
    }

    if read_sharpness(descriptor) is some(sharpness) {
      candidates.push(Candidate { target: base.resolve(written), sharpness })
    }
  }
}

// Unlike in CSS, a unit is in lower case and a number has no plus sign.
fn read_sharpness(descriptor: Str) -> Sharpness? {
  match descriptor.words().list() {
    [] => :density(Amount(1.0))
    [word] if word.ends_with("x") and not word.starts_with("+") =>
      :density(Amount(try condition.read_amount(word, "x")))
    [word] => :width(try read_count(word, "w"))
    // A height may come with a width, and has no effect.
    [width, height] if read_count(height, "h") is not none => :width(try read_count(width, "w"))
    [height, width] if read_count(height, "h") is not none => :width(try read_count(width, "w"))
    else => none
  }
}

fn read_count(word: Str, unit: Str) -> Int? {
  count = try word.strip_suffix(unit)?.parse_digits(10)
  if count > 0 { count } else { none }
}

// Only a lazy picture waits for layout, which is what `auto` asks for.
pub fn read_sizes(nodes: [Node], is_lazy: Bool = false) -> List<DrawnWidth> {
  css_syntax.items(nodes).filter_map(item => {
    last = try item.last()

    // Unlike a media query, an entry can't name a medium, and a browser skips one that does.
    if item.any(node => condition.is_medium(node) and not node.is_keyword("auto")) { return none }
    length = read_length(css_syntax.spelling([last]), is_lazy)
    DrawnWidth { condition: condition.read_media(item[..item.size - 1]), length }
  })
}

fn read_length(text: Str, is_lazy: Bool) -> Length {
  if is_lazy and text.equals_no_case_ascii("auto") { return :laid_out }
  if condition.read_pixels(text) is some(pixels) { return :pixels(Amount(pixels)) }
  :percent_of_viewport(Amount(condition.read_amount(text, "vw") else return :formula(text)))
}

// What a file is for. A format that browsers take for one purpose may be no good for another.
pub type Purpose = picture | playback | font

// Whether current browsers take a media type, or a font format.
pub fn support_for(purpose: Purpose, format: Str) -> Condition {
  lower = format.lower_ascii()
  (name, parameters) = lower.cut(';')
  has_rare_codec = parameters is some(text) and not has_common_codecs(text)
  if is_common_format(purpose, name.trim()) and not has_rare_codec { return condition.always }

  if purpose == :font and lower is "embedded-opentype" | "svg" { return :fixed(:no) }
  :question(:browser, "{purpose} format {lower}")
}

table is_common_format(purpose: Purpose, name: Str) -> Bool {
  :picture  | "" or "image/avif" or "image/gif" or "image/jpeg" => true
  :picture  | "image/png" or "image/svg+xml" or "image/webp" => true
  :playback | "" or "audio/mp4" or "audio/mpeg" or "video/mp4" or "video/webm" => true
  :font     | "opentype" or "truetype" or "woff" or "woff2" => true
  _         | _ => false
}

// As in `video/mp4; codecs="avc1.42e01e, mp4a.40.2"`.
fn has_common_codecs(parameters: Str) -> Bool {
  (_, some(codecs)) = parameters.cut_text("codecs=") else return false
  codecs.replace("\"", "").split(',').all(codec => {
    codec.trim().cut('.').0 is "avc1" | "mp4a" | "opus" | "vorbis" | "vp09" | "vp8" | "vp9"
  })
}

// Whether they take a file whose format isn't given. One with no extension is assumed to work.
pub fn support_by_name(purpose: Purpose, target: Target) -> Condition {
  if target is :nothing { return :fixed(:no) }
  :file(path) = target else return condition.always
  match (purpose, address.extension(path)) {
    (_, "") | (:picture, _) | (:playback, "m4a" | "mp3" | "mp4" | "webm") => condition.always
    (:font, "otf" | "ttf" | "woff" | "woff2") => condition.always
    (_, extension) => :question(:browser, "{purpose} in .{extension}")
  }
}
