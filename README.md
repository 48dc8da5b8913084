# Messages That Crossed in Transit

An HTTP messaging service for art couriers. SPEC.md says what it's for.
