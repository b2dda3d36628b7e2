.lettuce { width: 1.6rem; height: 1.6rem; flex: none }
