Z¥ðÀE†Á°yq´/0ªnÙ–¾[ÑîYJºUâzêŠ{úYŸÚ