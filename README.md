# One Record per Machine

An HTTP enrollment service that tells new machines from reinstalled, repaired and cloned ones.
