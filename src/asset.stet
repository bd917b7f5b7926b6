// One thing that a screen loads, such as a picture, and what chooses among its alternatives.
import ./address { FilePath, Target }
import ./banner { Files }
import ./load { Choice, Request }
import ./offer { Offer }
import ./screen { Screen }

// A file that's shown as the banner itself, or in a frame.
pub data View { path: FilePath, is_framed: Bool }

// A page, by its position among those of its file. All but the first come from srcdoc attributes.
pub data PageId { view: View, position: Size }

// `item` is a position among the things that the page loads.
pub type Chooser = browser | page(PageId) | element(PageId, item: Size)

// Two assets are equal only if a browser has to load the same file for both. The same files aren't
// enough: one picture may take the first of them in dark mode, and another the second.
pub data Asset { choice: Choice, open_offers: List<Offer> = [], chooser: Chooser = :browser }

// Returns none if nothing that the screen might take needs a request.
pub fn Asset.of(offers: [Offer], files: Files, screen: Screen, page: PageId, item: Size) -> Asset? {
  choice = try Choice.of(requests_for(offer.possible_targets(offers, screen), files))
  if choice.size == 1 { return Asset { choice } }

  open_offers = offer.left_open(offers, screen)
  chooser: Chooser = match offer.scope_of(open_offers) {
    :browser => :browser
    :page => :page(page)
    :element => :element(page, item)
  }

  Asset { choice, open_offers, chooser }
}

fn requests_for(targets: [Target], files: Files) -> List<Request> {
  var requests = targets.filter_map(target => request_for(target, files))
  requests.sort_by(request => request.name())
  requests.dedup()
  requests
}

// A broken reference has no weight to charge, and gets the banner refused anyway.
fn request_for(target: Target, files: Files) -> Request? {
  match target {
    :file(path) => :file(path, try files.get(path))
    :outside(outside) => :outside(outside.address)
    :embedded | :script | :nothing | :escapes(_) | :invalid(_) => none
  }
}
