// Draws a plate that slips off its pole and shatters. The origin is the foot of the pole.
import markup
import math { tau }
import ./film { Film }
import ./show { Fall }
import ./smil { Point }

const drop_frames = 14
const scatter_frames = 12
const shard_count = 9
const landing = Point { x: 46.0, y: 2.0 }

// Returns, for each frame and the end, how far along a motion is, from 0 to 1.
fn progress(film: Film, start: Int, length: Int) -> List<F64> {
  List.filled_by(film.length() + 1, frame => (F64(frame - start) / F64(length)).clamp(0.0, 1.0))
}

fn from_frame(film: Film, start: Int, content: Html) -> Html {
  smil.shown(List.filled_by(film.length(), frame => frame >= start), content)
}

fn shard(index: Int, color: Str, shares: [F64]) -> Html {
  heading = F64(index) / F64(shard_count) * tau
  reach = 24.0 + F64(index * 17 % 40)
  flight = shares.map(share => Point {
    x: landing.x + reach * heading.cos() * share,
    y: landing.y + 0.3 * reach * heading.sin() * share - 2.4 * reach * share * (1.0 - share),
  })

  piece: Html = """
    <path d="M-9 3L1 -7L10 4Z" fill="#fffaf0"/><path d="M-9 3Q0 7 10 4" fill="none" stroke="{color}" stroke-width="3.5"/>
    """
  smil.moved(flight, smil.turned(shares.map(share => share * F64(200 + index * 70)), piece))
}

// `plate` is drawn where it sits on the tip of its pole, and is taken from there.
pub fn draw(film: Film, fall: Fall, plate: Html, tip: Point, color: Str) -> Html {
  lands = fall.frame + drop_frames
  path = progress(film, fall.frame, drop_frames)
    .map(share => Point { x: landing.x * share, y: (landing.y - tip.y) * share * share })
  whole = smil.shown(List.filled_by(film.length(), frame => frame < lands), smil.moved(path, plate))

  scatter = progress(film, lands, scatter_frames)
  shards = List.filled_by(shard_count, index => shard(index, color, scatter))
  wreck: Html = """
    {shards}
    <text y="{smil.number(tip.y - 14.0)}" font-size="26" font-weight="bold" fill="#ff6b5e" text-anchor="middle">CRASH!</text>
    """
  "{whole}{from_frame(film, lands, smil.shifted(tip.x, wreck))}"
}
