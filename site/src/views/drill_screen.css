.alert { margin: 0; border-radius: 0; background: var(--pin); color: var(--cloth) }
