// Follows frames from a banner's first page, to find the pages that one screen shows.
import ./asset { PageId, View }
import ./banner { Banner }
import ./cascade { Loaded }
import ./contents
import ./offer { possible_targets }
import ./page { Page, Reference }
import ./screen { Screen }
import ./variable_sharing

pub data ShownPage {
  id: PageId,
  screen: Screen,  // as this page sees it
  references: [Reference],
  styled: Loaded,  // what its styles load, after the cascade
}

spec fn has_its_content(shown: ShownPage, banner: Banner) -> Bool {
  banner.pages.get(shown.id.view.path)?.get(shown.id.position) is some(page)
    and identical(shown.references, page.references[..])
    and identical(
      shown.styled,
      loaded_by_styles(banner, page, contents.is_fully_checked(banner), shown.screen),
    )
}

pub fn pages_on(banner: Banner, screen: Screen) -> List<ShownPage> {
  // Every page of every view is listed, and no other.
  claim every view in views_on(banner, screen) {
    every position in 0..banner.pages[view.path].size {
      any shown in result { shown.id == PageId { view, position } }
    }
  }

  claim every shown in result { views_on(banner, screen).has(shown.id.view) }

  claim every shown in result {
    shown.screen == screen_of(shown.id, screen) and has_its_content(shown, banner)
  }

  is_fully_checked = contents.is_fully_checked(banner)
  var pages = List<ShownPage>()
  for view in views_on(banner, screen) {
    pages.append(pages_in(banner, view, is_fully_checked, screen))
  }

  pages
}

fn pages_in(banner: Banner, view: View, is_fully_checked: Bool, screen: Screen) -> List<ShownPage> {
  from banner
  proved require is_fully_checked == contents.is_fully_checked(banner)
  claim result.size == banner.pages[view.path].size
  claim every position, shown in result { shown.id == PageId { view, position } }
  claim every shown in result {
    shown.screen == screen_of(shown.id, screen) and has_its_content(shown, banner)
  }

  var pages = List<ShownPage>()
  for position, page in banner.pages[view.path] {
    id = PageId { view, position }
    page_screen = screen_of(id, screen)
    styled = loaded_by_styles(banner, page, is_fully_checked, page_screen)
    pages.push(ShownPage { id, screen: page_screen, references: page.references, styled })
  }

  pages
}

spec fn includes(whole: Loaded, part: Loaded) -> Bool {
  (every offers in part.by_element { whole.by_element.has(offers) })
    and every offers in part.by_selector { whole.by_selector.has(offers) }
}

fn loaded_by_styles(banner: Banner, page: Page, is_fully_checked: Bool, screen: Screen) -> Loaded {
  spec among = variable_sharing.on_page(banner, page)

  // Nothing that the cascade leaves is lost, in the page, a shadow tree or a named sheet.
  claim includes(
    result,
    cascade.loaded_by(banner, page.styles, page.tree, is_fully_checked, among.own, screen),
  )
  claim every rules in page.shadow_styles {
    includes(result, cascade.loaded_by(banner, rules, none, is_fully_checked, among.shadow, screen))
  }

  claim every rules in page.named_styles {
    includes(
      result,
      cascade.loaded_by(banner, rules, page.tree, is_fully_checked, among.named, screen),
    )
  }

  sharing = variable_sharing.on_page(banner, page)
  var loaded =
    cascade.loaded_by(banner, page.styles, page.tree, is_fully_checked, sharing.own, screen)
  for rules in page.shadow_styles {
    shadow = cascade.loaded_by(banner, rules, none, is_fully_checked, sharing.shadow, screen)
    loaded.by_element.extend(shadow.by_element)
    loaded.by_selector.extend(shadow.by_selector)
  }

  for rules in page.named_styles {
    named = cascade.loaded_by(banner, rules, page.tree, is_fully_checked, sharing.named, screen)
    loaded.by_element.extend(named.by_element)
    loaded.by_selector.extend(named.by_selector)
  }

  loaded
}

fn first_view(banner: Banner) -> View { View { path: banner.entry, is_framed: false } }

// Only the first page is known to fill the viewport.
fn screen_of(id: PageId, screen: Screen) -> Screen {
  claim result.density == screen.density
  claim result.viewport
    == if id.position == 0 and not id.view.is_framed { screen.viewport } else { none }

  if id.view.is_framed or id.position > 0 { Screen { ..screen, viewport: none } } else { screen }
}

fn views_on(banner: Banner, screen: Screen) -> List<View> {
  // The first page is shown, and so is each frame of a page that's shown.
  claim result.has(first_view(banner))
  claim every view in result {
    every frame in frames_in(banner, view, screen) { result.has(frame) }
  }

  var views = Set.of([first_view(banner)]), done = 0
  while done < views.size {
    invariant 0 <= done <= views.size and views.has(first_view(banner))
    invariant every i in 0..done {
      every frame in frames_in(banner, views.key_at(i), screen) { views.has(frame) }
    }

    views.extend(frames_in(banner, views.key_at(done), screen))
    done += 1
  }

  views.into_list()
}

// Returns a view for each frame, so one may be listed several times.
fn frames_in(banner: Banner, view: View, screen: Screen) -> List<View> {
  claim every position, page in banner.pages[view.path] {
    every reference in page.references {
      has_frames_of(result, banner, reference, screen_of(PageId { view, position }, screen))
    }
  }

  var frames = List<View>()
  for position, page in banner.pages[view.path] {
    frames.append(frames_in_page(banner, page, screen_of(PageId { view, position }, screen)))
  }

  frames
}

fn frames_in_page(banner: Banner, page: Page, screen: Screen) -> List<View> {
  claim every reference in page.references { has_frames_of(result, banner, reference, screen) }

  var frames = List<View>()
  for reference in page.references {
    if not reference.is_document { continue }
    frames.append(possible_targets(reference.offers, screen).filter_map(target => {
      if target is :file(path) and banner.pages.has(path) {
        View { path, is_framed: true }
      } else {
        none
      }
    }))
  }

  frames
}

spec fn has_frames_of(views: [View], banner: Banner, reference: Reference, screen: Screen) -> Bool {
  not reference.is_document or every target in possible_targets(reference.offers, screen) {
    if target is :file(path) and banner.pages.has(path) {
      views.has(View { path, is_framed: true })
    }
  }
}

// Counts how often each view is shown, up to `most`, which is what a cycle of frames comes to.
pub fn count_showings(banner: Banner, screen: Screen, most: Int) -> Map<View, Int> {
  var showings = Map<View, Int>(), frames = Map<View, List<View>>()
  var waiting: List<View> = [first_view(banner)]
  while waiting.pop() is some(view) {
    if showings.get(view) == most { continue }
    showings.increment(view)
    waiting.extend(frames.get_or_insert_by(view, () => frames_in(banner, view, screen)))
  }

  showings
}
