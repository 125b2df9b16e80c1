# Receipt Watch

A terminal screen that follows a text gateway's sending and receipt logs, and spots carrier routes that accept messages but have stopped delivering them.
