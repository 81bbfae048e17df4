// One interview in a plan.
import ./clock { Span }
import ./conversations { Pairing }

pub data Booking { pairing: Pairing, span: Span }
