alphabeta