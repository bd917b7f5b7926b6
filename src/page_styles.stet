// Gathers the rules of a page's <style> and <link> tags and its attributes, and says when each
// applies.
import ./address { Base }
import ./attributes { charset, media, word }
import ./condition { Condition }
import ./html_parser { Tag }
import ./nesting { Builder }
import ./page { Page }
import ./stylesheet { Import, Rule }

pub type StyleReader {
  pub has_policy: Bool,  // a security policy may block some styles, so that others win
  rules: List<Rule> = [],  // the page's own, and then those of the shadow trees that are open
  shadow_rules: List<List<Rule>> = [],  // of each shadow tree that's been closed
  style_condition: Condition = condition.always,  // of the <style> that was opened last
  first_title: Text? = none,  // of the styles that have one
  noscript_depth: Size = 0,
  templates: List<Template> = [],  // those that are open
}

type Template = inert | shadow_tree(first_rule: Size)

pub fn StyleReader.new(has_policy: Bool) -> StyleReader { StyleReader { has_policy } }

pub fn StyleReader.finish(take self, edit page: Page) {
  while @is_in_template() { @close_template() }
  page.styles = take @rules
  page.shadow_styles = take @shadow_rules
}

pub fn StyleReader.open_noscript(edit self) { @noscript_depth += 1 }

pub fn StyleReader.close_noscript(edit self) {
  if @noscript_depth > 0 { @noscript_depth -= 1 }
}

pub fn StyleReader.is_in_template(self) -> Bool { not @templates.is_empty() }

pub fn StyleReader.open_template(edit self, tag: Tag) {
  is_shadow_tree = word(tag, "shadowrootmode") is "open" | "closed"
  @templates.push(if is_shadow_tree { :shadow_tree(@rules.size) } else { :inert })
}

pub fn StyleReader.close_template(edit self) {
  if @templates.pop() is some(:shadow_tree(first_rule)) {
    @shadow_rules.push(@rules.split_off(first_rule))
  }
}

pub fn StyleReader.open_style(edit self, tag: Tag, builder: Builder) {
  @style_condition = @read_condition(tag, builder)
}

pub fn StyleReader.read_style_text(edit self, source: Str, base: Base) {
  @rules.append(stylesheet.read_sheet(source, base, @style_condition))
}

pub fn StyleReader.read_link(edit self, tag: Tag, base: Base, builder: Builder) {
  target = base.resolve(tag.get("href") else return)
  when = @read_condition(tag, builder)
  @rules.push(:imports(Import { target, condition: when, encoding: charset(tag) }))
}

pub fn StyleReader.read_style_attribute(edit self, source: Str, base: Base, edit builder: Builder) {
  (name, rules) = stylesheet.read_style_attribute(source, base)
  if not rules.is_empty() { builder.add_name(name) }
  @rules.append(rules)
}

pub fn StyleReader.read_inline(edit self, source: Str, base: Base) {
  @rules.append(stylesheet.read_inline(source, base))
}

// Styles that may not apply are still charged, but never replace another style's picture.
fn StyleReader.read_condition(edit self, tag: Tag, builder: Builder) -> Condition {
  may_be_ignored = @noscript_depth > 0
    or @templates.has(:inert)
    or not builder.takes_styles_from(tag)
    or tag.get("disabled") is not none
    or word(tag, "rel").words().has("alternate")
    or word(tag, "type") is not "" | "text/css"

  // If the first sheet with a title may be ignored, no title is sure to be the first.
  title = tag.get("title") else ""
  if title != "" and @first_title is none {
    @first_title = if may_be_ignored { "" } else { title }
  }

  if may_be_ignored or (title != "" and @first_title != title) {
    return :all_of([condition.unknown, media(tag)])
  }

  if @has_policy { :all_of([@passes_policy(tag), media(tag)]) } else { media(tag) }
}

// A policy treats linked files alike, but may allow just one <style>, by its digest.
fn StyleReader.passes_policy(self, tag: Tag) -> Condition {
  which = if tag.name == "style" { "{@rules.size}" } else { word(tag, "nonce") }
  :question(:page, "the policy allows {tag.name} {which}")
}
