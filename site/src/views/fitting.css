.tall { width: min(100%, 62vh * var(--aspect)); margin-inline: auto; }
