.alert { margin: 0 0 0.75rem }
