// How the page writes the mill's figures.
import locale
import ../../share/units { Meters }

pub fn meters(length: Meters) -> Text { "{locale.number(length, decimals: 2)} m" }
