# Measuring for a Railing

An HTTP service that guides an installer through measuring a balcony, and gives a workshop the
cutting list for its railing.
