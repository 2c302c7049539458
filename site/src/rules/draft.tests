import ./samples { moon }

fn motto_for(name: Str) -> Text { Draft { name, design: moon.design }.motto() }

expect motto_for("") == ""
expect motto_for(" Écu d'or ") == "ÉCU D'OR"
expect motto_for("Straße") == "STRASSE"
expect motto_for("Thirteen long") == "THIRTEEN LON"
