# regenerating
A product-matrix regenerating code, which replaces a lost share by downloading only one share's worth of bytes.
