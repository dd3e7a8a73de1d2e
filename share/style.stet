// A gown style, as the cutter lists it. Everyone who is signed in may see all of this.
import ./chart { Chart }
import ./pricing { Prices }

pub type StyleName = Text
  where not it.is_blank() and it.char_count() <= 40, "Enter a name of up to 40 characters."

pub type Description = Text where it.char_count() <= 400, "Keep this to 400 characters."

pub table Silhouette | label: Str {
  a_line             | "A-line"
  ball_gown          | "Ball gown"
  empire             | "Empire"
  mermaid            | "Mermaid"
  sheath             | "Sheath"
}

pub table Neckline | label: Str {
  sweetheart       | "Sweetheart"
  v_neck           | "V-neck"
  bateau           | "Bateau"
  off_shoulder     | "Off the shoulder"
}

pub table Shade | label: Str {
  white         | "White"
  ivory         | "Ivory"
  champagne     | "Champagne"
  blush         | "Blush"
}

// The page sketches a gown from this.
pub data Look { silhouette: Silhouette, neckline: Neckline, shade: Shade }

pub data Design {
  name: StyleName,
  description: Description,
  look: Look,
  prices: Prices,
  chart: Chart,
}

// What an order keeps of its style, as it was listed when the bride ordered.
pub data Listing { look: Look, prices: Prices }

pub fn Design.listing(self) -> Listing { Listing { look: @look, prices: @prices } }
