// Reads the sources of a <video> or an <audio>, and recognizes playlists.
import ./address { Base, Target }
import ./attributes { media, word }
import ./condition { Condition }
import ./html_parser { Tag }
import ./kind { Kind }
import ./offer { Offer }
import ./page { Reference }

// A <video> or an <audio> that's still open.
pub type Player { reference: Reference }

pub fn Player.new(kind: Kind, tag: Tag, base: Base) -> Player {
  var player = Player { reference: Reference { kind, offers: [] } }
  if tag.get("src") is some(written) { player.add(base.resolve(written), condition.always, tag) }
  player
}

pub fn Player.add_source(edit self, take target: Target, tag: Tag, parent: Str) {
  format = word(tag, "type")
  support = if format == "" or target is :nothing {
    offer.support_by_name(:playback, target)
  } else {
    offer.support_for(:playback, format)
  }

  // A browser ignores a source that's wrapped in another element.
  placing = if parent is "audio" | "video" { condition.always } else { condition.unknown }
  @add(target, :all_of([support, placing, media(tag)]), tag)
}

fn Player.add(edit self, take target: Target, take when: Condition, tag: Tag) {
  if is_playlist(@reference.kind, target, tag) { @reference.playlists.add(target) }
  @reference.offers.push(Offer.only(target, when))
}

pub fn Player.finish(take self) -> Reference { @reference }

// Takes the tag that offers the target.
pub fn is_playlist(kind: Kind, target: Target, tag: Tag) -> Bool {
  if kind is not :video | :audio { return false }
  :file(path) = target else return false

  // The types of HLS and of M3U are spelled in many ways, such as application/x-mpegurl.
  format = word(tag, "type")
  ["mpegurl", "dash+xml", "dash.mpd"].any(end => format.cut(';').0.trim().ends_with(end))
    or address.extension(path) is "m3u" | "m3u8" | "mpd"
}
