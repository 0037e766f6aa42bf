# instep

Records commentary in several languages, and keeps the tracks in step through a crash.
