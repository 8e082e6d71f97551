import ../share/grid { labels }
import ./helpers { squares }

fn patches_of(damaged: Str) -> List<Text> { patches(squares(damaged)).map(patch => labels(patch)) }

expect patches_of("") == []
expect patches_of("A1 C1 A3") == ["A1", "C1", "A3"]
expect patches_of("L1 A2") == ["L1", "A2"]

// The last square joins two patches that were apart until then.
expect patches_of("A1 C1 F1 F2 B2") == ["A1, C1, B2", "F1, F2"]
